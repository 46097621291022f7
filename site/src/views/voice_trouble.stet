// Says that the voice is on, but its calls aren't being spoken.
import icons { Icon }
import ../speaker { Trouble }
import ../voice

pub view VoiceTrouble() {
  if voice.trouble is some(trouble) {
    <p class="voice-trouble" role="status"><Icon name={icons.volume_x}/>{advice(trouble)}</p>
  }
}

table advice(trouble: Trouble) -> Str {
  :needs_press => "The voice needs a press. Tap or click anywhere, or press a key."
  :not_working => "The voice isn't working. Watch the screen for the calls."
}
