#!/usr/bin/env node
// Listens to the page after a time in which it couldn't be heard.
import { test } from "node:test"
import { setTimeout as sleep } from "node:timers/promises"
import { inChromium } from "./support/chromium.mjs"
import { animate, everySound, expectToHear, listen, setMotion } from "./support/listening.mjs"

test("no sound is kept for later, through an interruption or Mute", () =>
  inChromium(async open => {
    const tab = await open(listen)
    await tab.press("w")
    await expectToHear(tab, 2)
    for (const { cause } of everySound) {
      await tab.run(() => phone.ring())
      await cause(tab)
      await sleep(500)
      await tab.run(() => phone.hangUp())
      await expectToHear(tab, 2)
    }

    await tab.click("Mute")
    await tab.click("Undo word")
    await tab.press("p")
    await animate(tab, 1)
    await tab.click("Mute")
    await tab.press("u")
    await expectToHear(tab, 4)
  }))

test("a tune that's interrupted isn't finished afterward", () =>
  inChromium(async open => {
    const tab = await open(listen)
    await setMotion(tab, "reduce")
    await tab.climb("wake little")
    await tab.spell("puppet")
    await expectToHear(tab, 32, { loudest: Infinity })
    await tab.run(() => phone.ringAfter(16))
    await tab.press("Enter")
    await animate(tab, 1)
    await tab.run(() => phone.hangUp())
    await expectToHear(tab, 32, { loudest: Infinity })
  }))
