// The device's speaker and screen. They're behind a port so that tests can listen in.
import browser

pub port Device {
  // Some browsers allow sound only if this is called during a click or a key press. It returns
  // false while sound is still forbidden, since keys such as Escape and Alt don't count.
  allow_sound() -> Bool

  // Plays notes, which are in hertz, and says the words. Unless they `interrupt` what's being said,
  // they wait for it.
  announce(notes: [F64], words: Str, interrupt: Bool)

  keep_awake(is_wanted: Bool)
}

pub data BrowserDevice {}

const note_seconds = 0.16

var audio: AudioContext? = none
var wake_lock: WakeLockSentinel? = none

pub BrowserDevice is Device {
  fn allow_sound(self) -> Bool {
    start_audio()
    not navigator.supports("userActivation") or navigator.user_activation.has_been_active
  }

  fn keep_awake(self, is_wanted: Bool) { hold_screen(is_wanted) }

  fn announce(self, notes: [F64], words: Str, interrupt: Bool) {
    for index, frequency in notes { beep(frequency, F64(index) * note_seconds) }
    if not window.supports("speechSynthesis") { return }
    utterance = SpeechSynthesisUtterance(words)
    utterance.lang = "en"
    if interrupt { window.speech_synthesis.cancel() }
    window.speech_synthesis.speak(utterance)
  }
}

// A phone suspends sound when it rings. If it won't resume yet, the next touch tries again.
action start_audio() {
  restart if running

  if @audio is none and window.supports("AudioContext") { @audio = AudioContext() }
  context = @audio else return
  await context.resume() catch _ { return }
}

fn beep(frequency: F64, delay: F64) {
  context = @audio else return
  start = context.current_time + delay
  end = start + note_seconds * 2.0
  tone = OscillatorNode(context, frequency: frequency, type: :triangle)
  volume = GainNode(context)
  volume.gain.set_value_at_time(0.5, start)
  volume.gain.exponential_ramp_to_value_at_time(0.001, end)
  tone.connect(volume)
  volume.connect(context.destination)
  tone.start(start)
  tone.stop(end)
}

// A device that's low on power may refuse, and the timer works all the same.
action hold_screen(is_wanted: Bool) {
  queue if running

  if @wake_lock.take() is some(held) {
    await held.release() catch _ {}
  }

  if is_wanted and navigator.supports("wakeLock") {
    @wake_lock = await navigator.wake_lock.request(:screen) catch _ { return }
  }
}
