#!/usr/bin/env node
// An entry that has counted for two seconds survives a browser that's killed.
import assert from "node:assert/strict"
import { setTimeout as sleep } from "node:timers/promises"
import { isDeepStrictEqual } from "node:util"
import { openPage } from "./lib/chromium.mjs"

const gapFields = ["Exhaust", "Intake"].flatMap(side => [1, 2, 3, 4, 5, 6].map(n => `Gap of ${side} ${n}`))

async function typeGaps(page, first) {
  const gaps = gapFields.map((_, index) => `0.${first + index}`)
  for (const [index, field] of gapFields.entries()) await page.enter(field, gaps[index])
  await expectGaps(page, gaps)
  return gaps
}

// What a crash took comes back a moment after the page opens.
async function expectGaps(page, gaps) {
  const shown = () => Promise.all(gapFields.map(page.value))
  for (let tries = 0; tries < 100 && !isDeepStrictEqual(await shown(), gaps); tries++) await sleep(100)
  assert.deepEqual(await shown(), gaps)
}

async function crash(page) {
  await sleep(2000)
  await page.kill()
  return openPage()
}

// Nothing has been saved before, so it's the example's gaps that mustn't come back.
let page = await openPage()
let gaps = await typeGaps(page, 31)
page = await crash(page)
await expectGaps(page, gaps)
await page.close()
