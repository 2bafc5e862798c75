// Reeds are named in the order that they sprout, after birds and plants of the marsh.

const names: List<Text> = [
  "Bittern", "Heron", "Curlew", "Teal", "Alder", "Plover", "Snipe", "Wren", "Pipit", "Sorrel",
  "Egret", "Tansy", "Dunlin", "Yarrow", "Grebe", "Sedge", "Avocet", "Mallow", "Linnet", "Osier",
  "Godwit", "Iris", "Crake", "Comfrey", "Tern", "Sallow", "Wigeon", "Burnet", "Siskin", "Sundew",
]

pub fn of(number: Size) -> Text {
  (name, round) = (names[number % names.size], number / names.size)
  if round == 0 { name } else { "{name} {round + 1}" }
}

expect [0, 29, 30, 61].map(number => of(number)) == ["Bittern", "Sundew", "Bittern 2", "Heron 3"]
