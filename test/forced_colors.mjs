#!/usr/bin/env node
// With forced colors, as in a Windows contrast theme, the browser drops the page's backgrounds.
// This reads the pixels that are left.
import assert from "node:assert/strict"
import { withChromium } from "./lib/chromium.mjs"

// The luminance at a point of each match. `across` goes from 0 at its left edge to 1 at its right.
async function luminances(tab, selector, across) {
  const { data } = await tab.call("Page.captureScreenshot")
  return tab.run(async (data, selector, across) => {
    const bytes = Uint8Array.from(atob(data), c => c.charCodeAt(0))
    const picture = await createImageBitmap(new Blob([bytes]))
    const pen = new OffscreenCanvas(picture.width, picture.height).getContext("2d")
    pen.drawImage(picture, 0, 0)
    return [...document.querySelectorAll(selector)].map(element => {
      const { x, y, width, height } = element.getBoundingClientRect()
      const pixel = pen.getImageData(x + width * across, y + height / 2, 1, 1).data
      const [r, g, b] = [...pixel].map(level => (level / 255) ** 2.2)
      return 0.2126 * r + 0.7152 * g + 0.0722 * b
    })
  }, data, selector, across)
}

// Says of each match whether it's filled, with a contrast of at least 3 to 1 against the page.
async function fills(tab, selector, across = 0.5) {
  const [page] = await luminances(tab, "html", 0)
  const found = await luminances(tab, selector, across)
  const contrast = it => (Math.max(it, page) + 0.05) / (Math.min(it, page) + 0.05)
  return found.map(it => contrast(it) >= 3 ? "●" : contrast(it) < 1.2 ? "○" : "?").join("")
}

const doorstep = name => `[aria-label="Let ${name} in"] .meter span`

async function check(openTab, theme) {
  const tab = await openTab()
  const size = { width: 1280, height: 1000, deviceScaleFactor: 1, mobile: false }
  await tab.call("Emulation.setDeviceMetricsOverride", size)
  await tab.call("Emulation.setEmulatedMedia", {
    features: [
      { name: "forced-colors", value: "active" },
      { name: "prefers-color-scheme", value: theme },
      { name: "prefers-reduced-motion", value: "reduce" },
    ],
  })

  const leave = ["Leave for work", "Shut the door behind you"]
  for (const label of [...leave, "Let Gran in", "Have Gran offer a cracker"]) await tab.press(label)
  assert.equal(await fills(tab, ".visit .meter span"), "●○")
  await tab.say("Do come in.")
  assert.equal(await fills(tab, ".visit .meter span"), "●●")

  const night = ["Turn in for the night", "Switch off the lamp", "Burn the toast"]
  for (const label of [...night, ...leave]) await tab.press(label)
  assert.equal(await fills(tab, doorstep("Gran")), "●●")
  assert.equal(await fills(tab, doorstep("Mrs. Pry")), "○○○")

  await checkEveryMeter(tab)
  await checkOtherMarks(tab)
}

const wariness = { gran: 2, neighbor: 3, vicar: 3, landlord: 4, boss: 5, inspector: 7 }

// Every visitor has every number of points, on the doorstep, whether or not they're staying away.
async function checkEveryMeter(tab) {
  const game = JSON.parse(await tab.run(() => localStorage.parrot))
  for (let points = 0; points <= 7; points++) {
    for (const away of [Object.keys(wariness), []]) {
      const earned = Object.entries(wariness).map(([name, most]) => [name, Math.min(points, most)])
      const walkouts = away.map(name => [name, game.day - 1])
      const saved = JSON.stringify({ ...game, trust: { earned }, walkouts })
      await tab.run(saved => { localStorage.parrot = saved }, saved)
      await tab.reload()
      const meters = earned.map(([name, it]) => "●".repeat(it).padEnd(wariness[name], "○"))
      assert.equal(await fills(tab, ".doorstep .meter span"), meters.join(""))
    }
  }
}

// These are all else that the page tells by a color alone. Each is read just inside its edge.
async function checkOtherMarks(tab) {
  assert.equal(await fills(tab, "[role=tab]", 0.06), "●○○")
  assert.equal(await fills(tab, ".settings button", 0.06), "○○")
  await tab.press("Voice")
  assert.equal(await fills(tab, ".settings button", 0.06), "●○")

  await tab.press("Turn in for the night")
  await tab.say("The cat is big! The dog is small!")
  for (const label of ["Switch off the lamp", "Listen at the door"]) await tab.press(label)
  await tab.until(() => document.querySelector(".mutter .joint") !== null)
  assert.equal((await fills(tab, ".mutter .joint", 0.1))[0], "●")
}

await Promise.all(["light", "dark"].map(theme => withChromium(openTab => check(openTab, theme))))
