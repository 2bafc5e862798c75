// The button that turns the sound on and off.
import icons { Icon }
import ../state/speaker

pub view ListenButton() {
  <div class="listen">
    <button class.primary={not speaker.is_listening} on.click={speaker.toggle()}>
      if speaker.is_listening {
        <Icon name={icons.volume_x}/>"Mute"
      } else {
        <Icon name={icons.volume_2}/>"Listen"
      }
    </button>
    match speaker.status {
      :unavailable => <p role="alert">
        "This browser won't make sound here. It needs Web Audio, on an https address."
      </p>
      :not_loaded => <p role="alert">"The sound didn't load. Press Listen to try again."</p>
      :off | :listening => {}
    }
  </div>
}
