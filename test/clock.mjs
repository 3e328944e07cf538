#!/usr/bin/env node
// The page tests set the clock through a port, and their two clocks never jitter. This moves the
// browser's own date under the built site, and listens to what it asks of the speech.
import assert from "node:assert/strict"
import { setTimeout as sleep } from "node:timers/promises"
import { pourDeveloper, withSite } from "./support/site.mjs"

const warning = "The device's clock was set back. Time this bath by another clock."
const isFlagged = `document.body.innerText.includes("${warning}")`
const hour = 3_600_000

// This runs in the page.
function meddle(ahead) {
  const trueNow = Date.now
  window.ahead = ahead
  Date.now = () => trueNow() + window.ahead
  window.speech = []
  speechSynthesis.speak = utterance => speech.push(utterance.text)
  speechSynthesis.cancel = () => speech.push("cancel")
}

async function expectOneWholeWarning(tab) {
  await tab.waitFor(`speech.includes("${warning}")`)
  await sleep(1500)
  const speech = await tab.evaluate(`speech.join(" | ")`)
  const afterward = speech.slice(speech.indexOf(warning) + warning.length)
  assert(!afterward.includes(warning) && !afterward.includes("cancel"), speech)
}

await withSite(async site => {
  await site.visit(async tab => {
    await pourDeveloper(tab)
    await tab.press(" ", 32)
    for (const step of [37_000, -4000]) {
      await tab.evaluate(`ahead += ${step}`)
      await sleep(2500)
      assert.equal(await tab.evaluate(isFlagged), false)
    }

    await tab.evaluate("ahead -= 5000")
    await tab.waitFor(isFlagged)
    await expectOneWholeWarning(tab)
  }, `(${meddle})(0)`)

  await site.visit(async tab => {
    await tab.waitFor(isFlagged)
    await tab.press(" ", 32)
    await expectOneWholeWarning(tab)
    await tab.click("End bath early")
    await tab.click("End it now")
    await tab.waitFor(`!${isFlagged}`)
  }, `(${meddle})(${-hour})`)
})
