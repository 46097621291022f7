// The browser's voice, behind a port so that tests can listen to it.
import browser

pub port Speaker {
  // This cuts off whatever is being said.
  say(words: Str)
  hush()
  is_speaking() -> Bool
}

pub data BrowserSpeaker {}

pub BrowserSpeaker is Speaker {
  fn say(self, words: Str) {
    if not can_speak() { return }
    utterance = SpeechSynthesisUtterance(words)
    utterance.lang = "en"
    utterance.rate = 1.15
    window.speech_synthesis.cancel()
    window.speech_synthesis.speak(utterance)
  }

  fn hush(self) {
    if can_speak() { window.speech_synthesis.cancel() }
  }

  fn is_speaking(self) -> Bool { can_speak() and window.speech_synthesis.speaking }
}

fn can_speak() -> Bool { window.supports("speechSynthesis") }
