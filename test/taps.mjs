#!/usr/bin/env node
// A finger's tap counts where its middle lands, however wide the finger is.
import assert from "node:assert/strict"

import { moved, withPhone } from "./phone.mjs"

await withPhone(async phone => {
  // This track rolls over the ball.
  await phone.open("tangle", 1)
  await phone.link("3/7", "6/10")
  await phone.tap(moved(await phone.dot("5/9"), 0, -7), 2)
  assert.deepEqual(await phone.marks(), { picked: "5/9", tracks: ["3/7 6/10"] })

  // This one only passes by.
  await phone.open("stampede", 1)
  await phone.link("10/5", "12/5")
  await phone.tap(moved(await phone.dot("12/4"), 4, -7), 20)
  assert.deepEqual(await phone.marks(), { picked: "12/4", tracks: ["10/5 12/5"] })
})
