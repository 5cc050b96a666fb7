#!/usr/bin/env node
// Two fingers never make a move.
import assert from "node:assert/strict"

import { between, moved, withPhone } from "./phone.mjs"

await withPhone(async phone => {
  await phone.open("ramble", 1)
  await phone.link("6/5", "3/6")
  const linked = { picked: "", tracks: ["6/5 3/6"] }
  const start = await phone.dot("6/5"), ice = moved(start, -20, 35)
  await phone.slide([ice, start], [ice, await phone.dot("3/6")])
  assert.deepEqual(await phone.marks(), linked)
  await phone.reload()
  assert.deepEqual(await phone.marks(), linked)
  await phone.tap(between(await phone.dot("6/5"), await phone.dot("3/6")))
  assert.deepEqual(await phone.marks(), { picked: "", tracks: [] })

  // A second finger calls off a drag that has begun.
  await phone.open("ramble", 1)
  const from = await phone.dot("1/2"), to = await phone.dot("1/4")
  await phone.touch("touchStart", [from])
  await phone.move([from], [to])
  await phone.touch("touchStart", [to, moved(to, 0, 140)])
  await phone.lift()
  assert.deepEqual(await phone.marks(), { picked: "", tracks: [] })
  await phone.slide([from], [to])
  assert.deepEqual(await phone.marks(), { picked: "", tracks: ["1/2 1/4"] })
})
