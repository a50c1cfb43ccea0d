#!/usr/bin/env node
// An entry that has counted for two seconds survives a browser that's killed.
import assert from "node:assert/strict"
import { setTimeout as sleep } from "node:timers/promises"
import { isDeepStrictEqual } from "node:util"
import { forgetProfile, openPage } from "./lib/chromium.mjs"

const gapFields = [1, 2, 3, 4, 5, 6].flatMap(n => [`Gap of Exhaust ${n}`, `Gap of Intake ${n}`])

async function typeGaps(page, first) {
  const gaps = gapFields.map((_, index) => `0.${first + index}`)
  for (const [index, field] of gapFields.entries()) await page.enter(field, gaps[index])
  await expectGaps(page, gaps)
  return gaps
}

// What a crash took comes back a moment after the page opens.
async function expectGaps(page, gaps) {
  const shown = () => Promise.all(gapFields.map(page.value))
  for (let tries = 0; tries < 100 && !isDeepStrictEqual(await shown(), gaps); tries++) {
    await sleep(100)
  }

  assert.deepEqual(await shown(), gaps)
}

async function crash(page) {
  await sleep(2000)
  await page.kill()
  return openPage()
}

// Nothing has been saved before, so it's the example's gaps that mustn't come back.
let page = await openPage()
let gaps = await typeGaps(page, 31)
page = await crash(page)
await expectGaps(page, gaps)

// A browser that's closed saves everything, so now it's those gaps that mustn't.
await page.close()
page = await openPage()
gaps = await typeGaps(page, 51)
page = await crash(page)
await expectGaps(page, gaps)

// What was put back survives another crash.
page = await crash(page)
await expectGaps(page, gaps)
await page.close()

// Nor does a sheet that an earlier version saved come back over the work that was done on it.
forgetProfile()
page = await openPage()
await page.run(`localStorage.setItem("sheet", '{"engine":"Giulia","layout":{"cylinders":6}}')`)
await page.close()
page = await openPage()
gaps = await typeGaps(page, 71)
page = await crash(page)
await expectGaps(page, gaps)
assert.equal(await page.run(`document.getElementById("engine-name").value`), "Giulia")
await page.close()
