#!/usr/bin/env node
// Listens to the page, under the browser's own rules for when it may make a sound.
import assert from "node:assert/strict"
import { test } from "node:test"
import { setTimeout as sleep } from "node:timers/promises"
import { inChromium } from "./support/chromium.mjs"

// This runs in the page. It meters each voice that's sent to the speakers, and their sum.
function installMeters() {
  const connect = AudioNode.prototype.connect
  const samples = new Float32Array(32768)
  const meterFor = context => new AnalyserNode(context, { fftSize: samples.length })
  const [voices, sums] = [[], new Map()]
  AudioNode.prototype.connect = function (target) {
    if (target == this.context.destination) {
      if (!sums.has(this.context)) sums.set(this.context, meterFor(this.context))
      connect.call(this, sums.get(this.context))
      voices.push(connect.call(this, meterFor(this.context)))
    }

    return connect.call(this, target)
  }

  function level(meter) {
    if (meter.context.state != "running") return 0
    meter.getFloatTimeDomainData(samples)
    return samples.reduce((most, sample) => Math.max(most, Math.abs(sample)), 0)
  }

  window.heard = { voices: new Set(), peak: 0 }
  setInterval(() => {
    for (const voice of voices) if (level(voice) > 0) heard.voices.add(voice)
    heard.peak = Math.max(heard.peak, ...sums.values().map(level))
  }, 100)
}

// A tab is opened with reduced motion off, so that the puppet knocks as it climbs.
async function listen(tab) {
  const features = [{ name: "prefers-reduced-motion", value: "no-preference" }]
  await tab.send("Emulation.setEmulatedMedia", { features })
  await tab.send("Page.addScriptToEvaluateOnNewDocument", { source: `(${installMeters})()` })
}

// Waits by the puppet's own clock, which counts no frame for more than a quarter of a second.
function animate(tab, seconds) {
  return tab.run(async seconds => {
    let last = await new Promise(requestAnimationFrame)
    while (seconds > 0) {
      const now = await new Promise(requestAnimationFrame)
      seconds -= Math.min(now - last, 250) / 1000
      last = now
    }
  }, seconds)
}

// A knock or a refusal is one voice, and a note is two, which together peak at 0.165 at most.
async function expectToHear(tab, voices) {
  await tab.until(voices => heard.voices.size >= voices, voices)
  await sleep(1500)
  const found = await tab.run(() => ({ voices: heard.voices.size, peak: heard.peak }))
  assert.equal(found.voices, voices, `${found.voices} voices peaked at ${found.peak}`)
  assert.ok(found.peak <= 0.165, `the peak was ${found.peak}`)
}

// Returns a tab that has followed this climb, and in which nothing has been pressed.
async function watchFromSecondTab(open, words, seconds) {
  const [second, first] = [await open(listen), await open()]
  await first.climb(words)
  await second.show()
  await second.until(words => document.querySelector(".climbed")?.textContent == words,
    words.replaceAll(" ", ""))
  await animate(second, seconds)
  return second
}

test("the first letter in a second tab plays its note, and none of the knocks that were missed", () =>
  inChromium(async open => {
    const tab = await watchFromSecondTab(open, "wake little", 4)
    await tab.press("p")
    await expectToHear(tab, 2)
    assert.equal(await tab.run(() => document.querySelector(".filled b").textContent), "P")
  }))

test("an ending that was missed isn't played, and the puppet knocks once as it lands back", () =>
  inChromium(async open => {
    const tab = await watchFromSecondTab(open, "wake little puppet", 6)
    await tab.click("Copy result")
    await expectToHear(tab, 0)
    await tab.click("Undo word")
    await expectToHear(tab, 1)
  }))
