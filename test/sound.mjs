#!/usr/bin/env node
// A page that's opened in mid-roll must be either audible or asking for the touch that allows sound.
// This presses each kind of key on the built site, and measures what's sent to the speaker.
import { setTimeout as sleep } from "node:timers/promises"
import { pourDeveloper, withSite } from "./support/site.mjs"

const keyCodes = {
  Escape: 27, Shift: 16, Control: 17, Alt: 18, Meta: 91, CapsLock: 20, F2: 113, Tab: 9, ArrowUp: 38,
}

// This runs in the page. The analyser remembers its last 32768 samples, which is over half a second.
function listen() {
  const connect = AudioNode.prototype.connect
  AudioNode.prototype.connect = function (target) {
    if (target instanceof AudioDestinationNode) {
      const analyser = connect.call(this, new AnalyserNode(this.context, { fftSize: 32768 }))
      const samples = new Float32Array(analyser.fftSize)
      setInterval(() => {
        analyser.getFloatTimeDomainData(samples)
        window.hasSounded ||= samples.some(sample => sample > 0.05)
      }, 50)
    }

    return connect.call(this, target)
  }
}

const isAsking = `document.body.innerText.includes("to hear the calls")`

await withSite(async site => {
  await site.visit(pourDeveloper)
  for (const [key, code] of Object.entries(keyCodes)) {
    console.log(`Pressing ${key}`)
    await site.visit(async tab => {
      await tab.waitFor(isAsking)
      await tab.press(key, code)
      await sleep(200)  // The page may take a frame to withdraw its request.
      await tab.waitFor(`Boolean(window.hasSounded) != ${isAsking}`)
      await tab.press(" ", 32)
      await tab.waitFor(`window.hasSounded && !${isAsking}`)
    }, `(${listen})()`)
  }
})
