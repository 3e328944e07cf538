#!/usr/bin/env node
// A page test has no service worker, so this opens the built site in Chromium. It pours the
// developer, quits the browser and stops the server, and then expects to carry on with the roll.
import { pour, pourDeveloper, withSite } from "./support/site.mjs"

await withSite(async site => {
  await site.visit(async tab => {
    await pourDeveloper(tab)
    await tab.waitFor(
      `navigator.serviceWorker.getRegistration().then(it => it?.active?.state == "activated")`,
    )
  })

  site.stopServer()
  await site.visit(async tab => {
    await tab.click("End bath early")
    await tab.click("End it now")
    await pour(tab)
    await tab.click("Bottles")
    for (const count of ["1 of 4", "1 of 15", "0 of 24"]) await tab.shows(`${count} rolls used`)
  })
})
