#!/usr/bin/env node
// The Print button asks the browser to print. A page test can't see that.
import assert from "node:assert/strict"
import { setTimeout as sleep } from "node:timers/promises"
import { openPage } from "./lib/chromium.mjs"

const page = await openPage()
await page.run("window.requests = 0; window.print = () => { window.requests += 1 }")
await page.click("Print")
await sleep(1000) // A second request would have come by now.
assert.equal(await page.run("window.requests"), 1)
await page.close()
