// Reads the parrot's words aloud, if the player wants that.
import browser

pub port Speaker {
  warm_up()
  speak(words: Str, volume: F64)
  hush()
}

pub data BrowserSpeaker {}

pub BrowserSpeaker is Speaker {
  // A browser only starts to look for its voices when it's asked, so its first answer may be none.
  fn warm_up(self) {
    if window.supports("speechSynthesis") { _ = window.speech_synthesis.get_voices() }
  }

  fn speak(self, words: Str, volume: F64) {
    if not window.supports("speechSynthesis") { return }

    // Some voices send their text to a server, and what's typed here should stay on this device.
    voices = window.speech_synthesis.get_voices().filter(it => it.local_service)
    voice = voices.first_where(it => it.lang.starts_with("en")) else (voices.first() else return)
    utterance = SpeechSynthesisUtterance(words)
    utterance.voice = voice
    utterance.pitch = 2.0
    utterance.rate = 1.15
    utterance.volume = volume
    window.speech_synthesis.cancel()
    window.speech_synthesis.speak(utterance)
  }

  fn hush(self) {
    if window.supports("speechSynthesis") { window.speech_synthesis.cancel() }
  }
}

pub var is_on = false

pub fn toggle() {
  @is_on = not @is_on
  if @is_on { Speaker.warm_up() } else { Speaker.hush() }
}

pub fn break_off() {
  if @is_on { Speaker.hush() }
}

pub fn perform(words: Str) {
  if @is_on { Speaker.speak(words, 1.0) }
}

pub fn mutter(words: Str) {
  if @is_on { Speaker.speak(words, 0.4) }
}
