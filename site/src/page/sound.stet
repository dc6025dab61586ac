// The thump of mortars, the boom of bursts and the snap of crackle, all made of filtered noise.
import browser
import shading { random }
import ../flight/sky { News }
import ../flight/stage

const sample_rate = 44_100
const sparks_per_snap = 90

// A volley can't be heard as more than a few bangs, and all of them would be far too loud.
const most_at_once = 3

data Speaker { context: AudioContext, noise: AudioBuffer, limiter: DynamicsCompressorNode }

// `x` is a place across the stage, `pitch` is the highest frequency, and the times are in seconds.
data Bang { x: F32, delay: F64, length: F64, pitch: F64, volume: F64 }

pub var is_on = false

// A browser allows sound only after a click, so this is made when sound is first turned on.
var speaker: Speaker? = none

pub fn toggle() {
  @is_on = not @is_on
  if @speaker is none and window.supports("AudioContext") { @speaker = Speaker() }
}

pub fn play(news: News) {
  if @is_on and @speaker is some(speaker) {
    for bang in bangs(news) { speaker.play(bang) }
  }
}

fn bangs(news: News) -> List<Bang> {
  thumps = news.launches.map(launch => Bang {
    x: launch.at.x,
    delay: 0,
    length: 0.35,
    pitch: 320,
    volume: 1,
  })

  // The sound takes a moment to cross the lake, and a larger burst is deeper and longer.
  booms = news.bursts.map(burst => {
    power = F64(burst.power)
    Bang {
      x: burst.at.x,
      delay: 0.2,
      length: 2.4 * power,
      pitch: 1500 - 1000 * power,
      volume: 3 * power,
    }
  })

  [thumps, booms, snaps(news)].flat_map(kind => kind[..min(kind.size, most_at_once)])
}

fn snaps(news: News) -> List<Bang> {
  var found = List<Bang>()
  for k, spark in news.sparks {
    if spark.tail == :crackle and (spark.born * 37 + k) % sparks_per_snap == 0 {
      found.push(Bang {
        x: spark.at.x,
        delay: 1 + F64(random(k)) * 0.3,
        length: 0.04,
        pitch: 7000,
        volume: 0.15,
      })
    }
  }

  found
}

fn Speaker.new() -> Speaker {
  context = AudioContext()
  noise = AudioBuffer(length: 3 * sample_rate, sample_rate: sample_rate)
  noise.copy_to_channel(List.filled_by(3 * sample_rate, k => random(k) * 2 - 1), 0)
  limiter = DynamicsCompressorNode(context)
  limiter.connect(context.destination)
  Speaker { context, noise, limiter }
}

fn Speaker.play(self, bang: Bang) {
  start = @context.current_time + bang.delay
  end = start + bang.length
  source = AudioBufferSourceNode(@context, buffer: @noise)

  filter = BiquadFilterNode(@context, type: :lowpass)
  filter.frequency.set_value_at_time(bang.pitch, start)
  filter.frequency.exponential_ramp_to_value_at_time(bang.pitch / 8.0, end)

  volume = GainNode(@context)
  volume.gain.set_value_at_time(bang.volume, start)
  volume.gain.exponential_ramp_to_value_at_time(0.002, end)

  side = StereoPannerNode(@context, pan: (F64(bang.x) / stage.width - 0.5).clamp(-0.5, 0.5) * 1.4)
  source.connect(filter)
  filter.connect(volume)
  volume.connect(side)
  side.connect(@limiter)
  source.start(start)
  source.stop(end)
}
