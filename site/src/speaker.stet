// The browser's voice, behind a port so that tests can listen to it.
import browser

// A browser refuses to speak on a page that hasn't been pressed since it was loaded.
pub type Trouble = needs_press | not_working

pub port Speaker {
  // This cuts off whatever is being said.
  say(words: Str)
  hush()
  is_speaking() -> Bool

  // Waits for news of the latest words. No more comes of those that `say` or `hush` has cut off.
  next_report() within forever -> spoken | lost(Trouble)
}

// Some browsers drop words without an error, so any that haven't begun by then are taken for lost.
const longest_delay = 5s

// The latest words that were given to the browser, and what has become of them.
data Call {
  // This is none once they've been hushed, or if the browser has no speech.
  utterance: SpeechSynthesisUtterance? = none,
  // They have begun, or have been lost.
  is_answered: Bool = false,
  // The news that `next_report` has yet to hand on.
  report: Speaker.next_report? = none,
}

var latest = Call {}

pub data BrowserSpeaker {}

pub BrowserSpeaker is Speaker {
  fn say(self, words: Str) { set_words(words) }
  fn hush(self) { drop_words() }
  fn is_speaking(self) -> Bool { can_speak() and window.speech_synthesis.speaking }
  fn next_report(self) -> Speaker.next_report { await take_report() }
}

fn set_words(words: Str) {
  if not can_speak() {
    @latest.report = :lost(:not_working)
    return
  }

  utterance = SpeechSynthesisUtterance(words)
  utterance.lang = "en"
  utterance.rate = 1.15
  (@latest.utterance, @latest.is_answered) = (utterance, false)
}

fn drop_words() {
  @latest = Call {}
  if can_speak() { cancel_speech() }
}

// Only a task can add listeners, and they have to be there first, since a refusal comes at once.
task speak {
  restart on @latest.utterance

  // A browser would otherwise queue these words, and go on with the old ones.
  claim before queue_speech(_) { cancel_speech called }

  utterance = @latest.utterance else return
  utterance.on_start(_ => note(utterance, :spoken))
  utterance.on_end(_ => note(utterance, :spoken))
  utterance.on_error(event => {
    note(utterance, :lost(if event.error == :not_allowed { :needs_press } else { :not_working }))
  })

  cancel_speech()
  queue_speech(utterance)
  await sleep(longest_delay)
  if not @latest.is_answered { note(utterance, :lost(:not_working)) }
}

// The browser reports an error for words that were cut off, but those are no longer the latest.
fn note(utterance: SpeechSynthesisUtterance, news: Speaker.next_report) {
  if @latest.utterance == utterance { (@latest.is_answered, @latest.report) = (true, news) }
}

fn take_report() -> Speaker.next_report {
  await until @latest.report is not none
  @latest.report.take() else panic("there's a report")
}

fn can_speak() -> Bool { window.supports("speechSynthesis") }

// A claim can't name the browser's own methods, so it names these.
fn cancel_speech() { window.speech_synthesis.cancel() }

fn queue_speech(utterance: SpeechSynthesisUtterance) {
  window.speech_synthesis.speak(utterance) catch _ { note(utterance, :lost(:not_working)) }
}
