#!/usr/bin/env node
// A tab that's listening at the door is stopped just as it saves a mutter, and the player makes a
// move in another. That's the worst moment, since the first has already read the old game.
import assert from "node:assert/strict"
import { setTimeout as sleep } from "node:timers/promises"
import { withChromium } from "./lib/chromium.mjs"

const heading = tab => tab.run(() => document.querySelector(".transcript h2").textContent)

async function clash(openTab, presses, expected) {
  const first = await openTab()
  for (const line of ["The vicar is drunk!", "The cat is asleep!", "Dennis is a fool!"]) {
    await first.say(line)
  }

  await first.press("Leave for work")
  await first.press("Shut the door behind you")
  const second = await openTab()
  await first.call("Debugger.enable")
  await first.run(() => {
    const save = Storage.prototype.setItem
    Storage.prototype.setItem = function (key, text) {
      Storage.prototype.setItem = save
      debugger
      save.call(this, key, text)
    }
  })

  await Promise.all([first.next("Debugger.paused"), first.press("Listen at the door")])
  for (const label of presses) await second.press(label)
  await first.call("Debugger.disable")

  // Long enough for another mutter, if it were still listening.
  await sleep(3000)
  for (const tab of [first, second]) {
    assert.equal(await heading(tab), expected)
    await tab.reload()
    assert.equal(await heading(tab), expected)
  }

  return second
}

await withChromium(openTab => clash(openTab, ["Sit down to dinner"], "Day 1 At dinner"))

await withChromium(async openTab => {
  const tab = await clash(openTab, ["Start over", "Forget it all"], "Day 1 Burning the toast")
  const saved = await tab.run(() => JSON.stringify(localStorage))
  assert.doesNotMatch(saved, /vicar|asleep|fool|out_at_work/)
  await tab.press("Phrasebook")
  assert.equal(await tab.run(() => document.querySelectorAll(".phrase").length), 0)
})
