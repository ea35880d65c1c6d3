// What the scripts about sound share.
import assert from "node:assert/strict"
import { setTimeout as sleep } from "node:timers/promises"

// This runs in the page. It meters the speakers, and counts the voices that play through to them.
// The count comes from events, since a meter on a busy machine can miss a short sound.
function installMeters() {
  const { connect, disconnect } = AudioNode.prototype
  const [targets, meters, samples] = [new WeakMap(), new Map(), new Float32Array(32768)]
  const reachesSpeakers = node =>
    node != null && (node instanceof AudioDestinationNode || reachesSpeakers(targets.get(node)))

  window.heard = { voices: 0, peak: 0 }
  AudioNode.prototype.connect = function (target) {
    const { context } = this
    if (!meters.has(context)) meters.set(context, new AnalyserNode(context, { fftSize: 32768 }))
    if (target == context.destination) connect.call(this, meters.get(context))
    this.addEventListener("ended", () => heard.voices += reachesSpeakers(this) ? 1 : 0)
    targets.set(this, target)
    return connect.call(this, target)
  }

  AudioNode.prototype.disconnect = function () {
    targets.delete(this)
    disconnect.call(this)
  }

  setInterval(() => {
    for (const meter of meters.values()) {
      meter.getFloatTimeDomainData(samples)
      heard.peak = samples.reduce((most, sample) => Math.max(most, Math.abs(sample)), heard.peak)
    }
  }, 200)
}

// This runs in the page too. It stops the sound's clock as a phone call would, and the page can't
// start it again until the call is over.
function installPhone() {
  const { resume } = AudioContext.prototype, { start } = OscillatorNode.prototype
  let context, over, hangUp, voicesToGo = 0
  window.phone = {
    ring() {
      over = new Promise(resolve => hangUp = resolve)
      return context.suspend()
    },
    ringAfter(voices) { voicesToGo = voices },
    hangUp() {
      hangUp()
      return resume.call(context)
    },
  }

  AudioContext.prototype.resume = async function () {
    await over
    return resume.call(this)
  }

  OscillatorNode.prototype.start = function (when) {
    context = this.context
    start.call(this, when)
    if (--voicesToGo == 0) queueMicrotask(phone.ring)
  }
}

// The puppet knocks only while it's animated.
export function setMotion(tab, value) {
  const features = [{ name: "prefers-reduced-motion", value }]
  return tab.send("Emulation.setEmulatedMedia", { features })
}

export async function listen(tab) {
  await setMotion(tab, "no-preference")
  const source = `(${installMeters})(); (${installPhone})()`
  await tab.send("Page.addScriptToEvaluateOnNewDocument", { source })
}

// Waits by the puppet's own clock, which counts no frame for more than a quarter of a second.
export function animate(tab, seconds) {
  return tab.run(async seconds => {
    let last = await new Promise(requestAnimationFrame)
    while (seconds > 0) {
      const now = await new Promise(requestAnimationFrame)
      seconds -= Math.min(now - last, 250) / 1000
      last = now
    }
  }, seconds)
}

// A knock or a refusal is one voice, and a note is two, which together peak at 0.165 at most.
// `voices` counts all that the tab has ever played.
export async function expectToHear(tab, voices, { loudest = 0.165 } = {}) {
  await tab.until(voices => heard.voices >= voices, voices)
  await sleep(1200)
  const found = await tab.run(() => heard)
  assert.equal(found.voices, voices, `${found.voices} voices peaked at ${found.peak}`)
  assert.ok(found.peak <= loudest, `the peak was ${found.peak}`)
}

// Each step leads on from the one before. The ending has a knock for each of PUPPET's six letters,
// two as the puppet leaps and sits, and a tune of eight notes.
export const everySound = [
  { voices: 1, cause: tab => tab.press("z") },
  { voices: 6, cause: tab => tab.spell("ake") },
  { voices: 4, cause: tab => tab.press("Enter").then(() => animate(tab, 2)) },
  { voices: 18, cause: tab => tab.climb("little").then(() => animate(tab, 3)) },
  { voices: 36, cause: tab => tab.climb("puppet").then(() => animate(tab, 4)) },
]
