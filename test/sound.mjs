#!/usr/bin/env node
// Listens to the page, under the browser's own rules for when it may make a sound.
import assert from "node:assert/strict"
import { test } from "node:test"
import { inChromium } from "./support/chromium.mjs"
import { animate, everySound, expectToHear, listen } from "./support/listening.mjs"

// Returns a tab that has followed this climb, and in which nothing has been pressed.
async function watchFromSecondTab(open, words, seconds) {
  const [second, first] = [await open(listen), await open()]
  await first.climb(words)
  await second.show()
  await second.until(words => document.querySelector(".climbed")?.textContent == words,
    words.replaceAll(" ", ""))
  await animate(second, seconds)
  return second
}

test("the first letter in a second tab plays its note, and none of the knocks that it missed", () =>
  inChromium(async open => {
    const tab = await watchFromSecondTab(open, "wake little", 4)
    await tab.press("p")
    await expectToHear(tab, 2)
    assert.equal(await tab.run(() => document.querySelector(".filled b").textContent), "P")
  }))

test("an ending that was missed isn't played, and the puppet knocks once as it lands back", () =>
  inChromium(async open => {
    const tab = await watchFromSecondTab(open, "wake little puppet", 6)
    await tab.click("Copy result")
    await expectToHear(tab, 0)
    await tab.click("Undo word")
    await expectToHear(tab, 1)
  }))

test("every sound is played when it can be, from the very first key", () =>
  inChromium(async open => {
    const tab = await open(listen)
    await tab.press("w")
    let total = 2
    await expectToHear(tab, total)
    for (const { voices, cause } of everySound) {
      await cause(tab)
      await expectToHear(tab, total += voices, { loudest: Infinity })
    }
  }))
