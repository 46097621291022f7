// The browser's voice, behind a port so that tests can listen to it.
import browser

pub port Speaker {
  // This cuts off whatever is being said.
  say(words: Str)
  hush()
  is_speaking() -> Bool
}

pub data BrowserSpeaker {}

pub BrowserSpeaker is Speaker {
  fn say(self, words: Str) {
    // A browser would otherwise queue these words, and go on with the old ones.
    claim before queue_speech(_) { cancel_speech called }

    if not can_speak() { return }
    utterance = SpeechSynthesisUtterance(words)
    utterance.lang = "en"
    utterance.rate = 1.15
    cancel_speech()
    queue_speech(utterance)
  }

  fn hush(self) {
    if can_speak() { cancel_speech() }
  }

  fn is_speaking(self) -> Bool { can_speak() and window.speech_synthesis.speaking }
}

fn can_speak() -> Bool { window.supports("speechSynthesis") }

// A claim can't name the browser's own methods, so it names these.
fn cancel_speech() { window.speech_synthesis.cancel() }
fn queue_speech(utterance: SpeechSynthesisUtterance) { window.speech_synthesis.speak(utterance) }
