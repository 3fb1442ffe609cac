// The sound of a tapped glass, for a pourer who isn't looking at the screen.
import browser

// A browser keeps silent until the page has been clicked, and a context that was made before then
// stays silent. So each chime has its own.
pub action ring() {
  skip if running

  if not window.supports("AudioContext") { return }
  context = AudioContext()
  volume = GainNode(context)
  volume.gain.set_value_at_time(0.12, context.current_time)
  volume.gain.exponential_ramp_to_value_at_time(0.0001, context.current_time + 2.0)
  volume.connect(context.destination)
  tone = OscillatorNode(context, frequency: 1318.5)
  tone.connect(volume)
  tone.start()
  await sleep(2s)
  await context.close()
}
