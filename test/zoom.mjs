#!/usr/bin/env node
// Touch alone can always zoom out and move about, and one finger plays at any zoom.
import assert from "node:assert/strict"

import { moved, withPhone } from "./phone.mjs"

const middle = { x: 195, y: 332 }

function pair(point, gap) { return [moved(point, -gap / 2, 0), moved(point, gap / 2, 0)] }

await withPhone(async phone => {
  // The pinch of pinches.mjs zooms in.
  await phone.open("ramble", 1)
  const start = await phone.dot("6/5"), ice = moved(start, -20, 35)
  await phone.slide([ice, start], [ice, await phone.dot("3/6")])
  assert.ok((await phone.view()).scale > 1.2, "the pinch didn't zoom in")

  // The player zooms in on the guidance, and swipes down from it until only the map shows.
  await phone.open("stampede", 1)
  const guidance = await phone.middleOf(".guide")
  await phone.slide(pair(guidance, 120), pair(guidance, 360))
  await phone.slide([guidance], [moved(guidance, 0, 340)])
  assert.equal((await phone.view()).scale.toFixed(1), "2.4")
  assert.ok(await phone.run(() => {
    const map = document.querySelector(".map").getBoundingClientRect(), view = visualViewport
    return map.top <= view.offsetTop && view.offsetTop + view.height <= map.bottom
      && map.left <= view.offsetLeft && view.offsetLeft + view.width <= map.right
  }))

  await phone.slide([await phone.dot("7/6")], [await phone.dot("4/6")])
  const linked = { picked: "", tracks: ["7/6 4/6"] }
  assert.deepEqual(await phone.marks(), linked)
  await phone.slide(pair(middle, 360), pair(middle, 40))
  assert.equal((await phone.view()).scale, 1)
  assert.deepEqual(await phone.marks(), linked)
})
