#!/usr/bin/env node
// Looks at the buttons in forced colors, in a gray copy of the picture.
import assert from "node:assert/strict"
import { test } from "node:test"
import { inChromium } from "./support/chromium.mjs"

// Two grays this far apart, out of 255, are plainly different.
const plainGap = 96

const forcedColors = scheme => async tab => {
  const features = [
    { name: "forced-colors", value: "active" },
    { name: "prefers-color-scheme", value: scheme },
  ]
  await tab.send("Emulation.setEmulatedMedia", { features })
  const screen = { width: 400, height: 700, deviceScaleFactor: 2, mobile: false }
  await tab.send("Emulation.setDeviceMetricsOverride", screen)
}

// Each button's look is its gray on its top edge, and just inside that, clear of its label.
async function looksOf(tab) {
  await tab.send("Input.dispatchMouseEvent", { type: "mouseMoved", x: 0, y: 0 })
  await tab.until(() => document.getAnimations().length == 0)
  const { data } = await tab.send("Page.captureScreenshot")
  return tab.run(async png => {
    const picture = await createImageBitmap(new Blob([Uint8Array.fromBase64(png)]))
    const pen = new OffscreenCanvas(picture.width, picture.height).getContext("2d")
    pen.filter = "grayscale(1)"
    pen.drawImage(picture, 0, 0)
    return [...document.querySelectorAll("button")].map(button => {
      const { x, y, width } = button.getBoundingClientRect()
      const gray = down => pen.getImageData(2 * x + width, Math.round(2 * (y + down)), 1, 1).data[0]
      const state = `${button.className}, disabled: ${button.disabled}, on: ${button.ariaPressed}`
      return { label: button.ariaLabel ?? button.textContent, state, grays: [gray(0.25), gray(5)] }
    })
  }, data)
}

const gap = (one, other) => Math.max(...one.grays.map((gray, i) => Math.abs(gray - other.grays[i])))

// The letters whose keys aren't plainly different from this one, in the alphabet's order.
function lettersLike(looks, look) {
  const alike = looks.filter(key => key.label.length == 1 && gap(key, look) < plainGap)
  return alike.map(key => key.label).sort().join("")
}

for (const scheme of ["light", "dark"]) {
  test(`in ${scheme} forced colors, keys have three looks, and Climb shows when it's ready`, () =>
    inChromium(async open => {
      const tab = await open(forcedColors(scheme))
      const find = (looks, label) => looks.find(look => look.label == label)
      await tab.press("w")
      const begun = await looksOf(tab)
      assert.equal(lettersLike(begun, find(begun, "A")), "AEO")
      assert.equal(lettersLike(begun, find(begun, "D")), "DT")
      assert.equal(lettersLike(begun, find(begun, "B")), "BCFGHIJKLMNPQRSUVWXYZ")
      await tab.spell("ake")
      const whole = await looksOf(tab)
      assert.equal(lettersLike(whole, find(begun, "A")), "DNS")
      assert.ok(gap(find(whole, "Climb"), find(begun, "Climb")) >= plainGap)
    }))

  test(`in ${scheme} forced colors, any button looks plainly different in each of its states`, () =>
    inChromium(async open => {
      const tab = await open(forcedColors(scheme))
      const seen = await looksOf(tab)
      const keys = [..."wake", "Enter", ..."little", "Enter"].map(key => () => tab.press(key))
      const clicks = ["Undo word", "Hint", "Mute"].map(label => () => tab.click(label))
      for (const step of [...keys, ...clicks]) {
        await step()
        seen.push(...await looksOf(tab))
      }

      const unclear = new Set()
      for (const [label, looks] of Map.groupBy(seen, look => look.label)) {
        for (const one of looks) {
          if (looks.some(other => (one.state != other.state) != (gap(one, other) >= plainGap))) {
            unclear.add(label)
          }
        }
      }

      assert.equal([...unclear].sort().join(" "), "")
    }))
}
