// Functions for use in the page. `control` finds the button or the label that has this name, and
// `press` presses it without scrolling to it. `panel` gives what's said of the chosen reed.
export const inPage = `
  window.control = name => [...document.querySelectorAll("button, label")]
    .find(control => (control.ariaLabel ?? control.textContent.trim()) === name);
  window.press = name => control(name).click();
  window.boxOf = name => control(name).getBoundingClientRect().toJSON();
  window.texts = selector => [...document.querySelectorAll(selector)].map(found => found.innerText);
  window.textOf = selector => texts(selector)[0];
  window.panel = () => {
    const [name, note, stem, tone, harmony] = texts("aside h2, #note, aside dd");
    return { name, note, stem, tone, harmony };
  };
  window.middleOf = name => {
    const { x, y, width, height } = boxOf(name);
    return { x: x + width / 2, y: y + height / 2 };
  };
  window.isInFullView = name => {
    if (!control(name)) return false;
    const { left, right, top, bottom } = boxOf(name);
    for (let x = left + 8; x < right - 8; x += 20) {
      for (const y of [top, (top + bottom) / 2, bottom - 1]) {
        if (!control(name).contains(document.elementFromPoint(x, y))) return false;
      }
    }
    return true;
  };
  window.scrolled = () => [scrollY, document.querySelector("aside").scrollTop];
  window.setWind = speed => {
    const slider = document.querySelector("[aria-label='Wind strength']");
    slider.value = speed;
    slider.dispatchEvent(new Event("input", { bubbles: true }));
  };
`;
