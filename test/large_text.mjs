#!/usr/bin/env node
// Measures the buttons, with the browser's text set to different sizes.
import assert from "node:assert/strict"
import { test } from "node:test"
import { inChromium } from "./support/chromium.mjs"

const tools = ["Hint", "Undo word", "Redo", "Start over"]

async function setScreen(tab, { width, height, text, isPhone }) {
  await tab.send("Page.setFontSizes", { fontSizes: { standard: text } })
  await tab.send("Emulation.setTouchEmulationEnabled", { enabled: isPhone })
  const screen = { width, height, deviceScaleFactor: 1, mobile: isPhone }
  await tab.send("Emulation.setDeviceMetricsOverride", screen)
  const hasSize = text => parseFloat(getComputedStyle(document.documentElement).fontSize) >= text
  await tab.until(hasSize, text)
}

// This runs in the page. It scrolls up or down to each button that's in use, and measures it.
function measureButtons() {
  const top = document.querySelector("dialog[open]") ?? document
  return [...top.querySelectorAll("button")].map(button => {
    const contents = new Range()
    contents.selectNodeContents(button)
    const [box, label] = [button.getBoundingClientRect(), contents.getBoundingClientRect()]
    button.scrollIntoView({ block: "center", inline: "nearest", behavior: "instant" })
    const { x, y, width, height } = button.getBoundingClientRect()
    const isTappable = button.contains(document.elementFromPoint(x + width / 2, y + height / 2))
    for (let outer = button; outer; outer = outer.parentElement) outer.scrollTo(0, 0)
    return {
      name: button.ariaLabel ?? button.textContent,
      box: box.toJSON(),
      isInside: box.left >= 0 && box.right <= document.documentElement.clientWidth,
      isWhole: label.left >= box.left && label.right <= box.right,
      isTappable,
      text: parseFloat(getComputedStyle(button).fontSize),
    }
  })
}

async function measure(tab, screen, names) {
  await setScreen(tab, screen)
  const buttons = await tab.run(measureButtons)
  return names.map(name => buttons.find(button => button.name == name))
}

const isUsable = button => button.isInside && button.isWhole && button.isTappable

test("with large text on a phone, the buttons are whole and can be tapped, at the ending too", () =>
  inChromium(async open => {
    const tab = await open()
    const ending = [...tools, "Copy result", "Next night"]
    for (const [words, names] of [["wake", tools], ["little puppet", ending]]) {
      await tab.climb(words)
      for (const [width, height] of [[360, 640], [320, 568]]) {
        const usual = await measure(tab, { width, height, text: 16, isPhone: true }, names)
        for (const text of [20, 24]) {
          const buttons = await measure(tab, { width, height, text, isPhone: true }, names)
          for (const [i, button] of buttons.entries()) {
            assert.ok(isUsable(button), `at ${width} and ${text}: ${JSON.stringify(button)}`)
            assert.equal(button.text, usual[i].text * text / 16)
          }
        }
      }

      const four = await measure(tab, { width: 360, height: 640, text: 16, isPhone: true }, tools)
      assert.ok(four.every(({ box }) => box.top == four[0].box.top && box.bottom <= 640))
    }
  }))

// There are phones either way up, and the narrowest windows that get each of the wider layouts.
function* screensFor(text) {
  for (const [width, height] of [[320, 568], [360, 640], [412, 915], [568, 320], [915, 412]]) {
    yield { width, height, text, isPhone: true }
  }

  const edges = [[20 * text, 740], [35.5 * text, 400], [50 * text + 1, 34 * text + 1]]
  for (const [width, height] of [[320, 568], ...edges]) {
    yield { width, height, text, isPhone: false }
  }
}

const press = (tab, selector) => tab.run(it => document.querySelector(it).click(), selector)

async function openDialog(tab, selector) {
  await press(tab, selector)
  await tab.until(() => document.querySelector("dialog[open]") != null)
}

// Each scene leads on from the one before.
const scenes = {
  "in play": tab => tab.climb("wake little"),
  "at the ending": tab => tab.climb("puppet"),
  "in Help": tab => openDialog(tab, "[aria-label=Help]"),
  "in the list of walls": tab => openDialog(tab, ".wall-name"),
  "when Start over asks": tab => openDialog(tab, ".tools > :last-child"),
  "on the daily wall": async tab => {
    await openDialog(tab, ".wall-name")
    await press(tab, ".walls li:last-child button")
  },
}

test("every button is whole and can be tapped, on any screen, with text of 16 to 24 pixels", () =>
  inChromium(async open => {
    const [tab, faults] = [await open(), []]
    for (const [scene, enter] of Object.entries(scenes)) {
      await enter(tab)
      for (const screen of [16, 18, 20, 22, 24].flatMap(text => [...screensFor(text)])) {
        await setScreen(tab, screen)
        const names = (await tab.run(measureButtons)).filter(it => !isUsable(it)).map(it => it.name)
        if (names.length > 0) faults.push(`${scene}, ${JSON.stringify(screen)}: ${names}`)
      }

      await tab.run(() => document.querySelector("dialog[open]")?.requestClose())
      await tab.until(() => document.querySelector("dialog[open]") == null)
    }

    assert.ok(faults.length == 0, faults.join("\n"))
  }))
