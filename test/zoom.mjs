#!/usr/bin/env node
// Touch alone can always zoom out and move about, and one finger plays at any zoom.
import assert from "node:assert/strict"

import { moved, withPhone } from "./phone.mjs"

const middle = { x: 195, y: 332 }

function pair(point, gap) { return [moved(point, -gap / 2, 0), moved(point, gap / 2, 0)] }

// Two fingers move the view each way, unless it's at that edge of the page, and then zoom out.
async function expectWayOut(phone) {
  for (const [right, down] of [[1, 0], [-1, 0], [0, -1], [0, 1]]) {
    const before = await phone.view()
    await phone.slide(...[100, -100].map(by => pair(moved(middle, by * right, by * down), 100)))
    const after = await phone.view()
    const gone = right * (after.x - before.x) + down * (after.y - before.y)
    const isAtEdge = (right == 1 && after.x + 390 / after.scale > 389)
      || (right == -1 && after.x < 1)
      || (down == -1 && after.y < 1)
    assert.ok(gone * after.scale > 100 || isAtEdge, JSON.stringify({ right, down, before, after }))
  }

  for (let pinches = 0; (await phone.view()).scale > 1; pinches++) {
    assert.ok(pinches < 3, "pinches don't zoom out")
    await phone.slide(pair(middle, 360), pair(middle, 40))
  }
}

await withPhone(async phone => {
  // The pinch of pinches.mjs zooms in.
  await phone.open("ramble", 1)
  const start = await phone.dot("6/5"), ice = moved(start, -20, 35)
  await phone.slide([ice, start], [ice, await phone.dot("3/6")])
  assert.ok((await phone.view()).scale > 1.2, "the pinch didn't zoom in")

  // The player zooms in on the guidance, and swipes down from it until only the map shows.
  await phone.open("stampede", 1)
  const guidance = await phone.middleOf(".guide")
  await phone.slide(pair(guidance, 120), pair(guidance, 360))
  await phone.slide([guidance], [moved(guidance, 0, 340)])
  assert.equal((await phone.view()).scale.toFixed(1), "2.4")
  assert.ok(await phone.run(() => {
    const map = document.querySelector(".map").getBoundingClientRect(), view = visualViewport
    return map.top <= view.offsetTop && view.offsetTop + view.height <= map.bottom
      && map.left <= view.offsetLeft && view.offsetLeft + view.width <= map.right
  }))

  await phone.slide([await phone.dot("7/6")], [await phone.dot("4/6")])
  const linked = { picked: "", tracks: ["7/6 4/6"] }
  assert.deepEqual(await phone.marks(), linked)
  await phone.slide(pair(middle, 360), pair(middle, 40))
  assert.equal((await phone.view()).scale, 1)
  assert.deepEqual(await phone.marks(), linked)

  // Each level is zoomed in on a one-cell track, up to the browser's limit of five times.
  for (const [level, scale] of [["stroll", 3], ["ramble", 1.5], ["trek", 4], ["stampede", 5], ["tangle", 2]]) {
    await phone.open(level, 1)
    await phone.takeHints((await phone.places()).length / 3 * 2 - 1)
    const before = await phone.marks(), short = `.track:has(.bed[d="M0 0H100"])`
    const [track] = await phone.places(short)
    await phone.look(scale, short)
    const [from, to] = await Promise.all(track.split(" ").map(place => phone.dot(place)))
    await phone.slide([from], [to])
    assert.deepEqual(await phone.marks(), { picked: "", tracks: before.tracks.filter(it => it != track) })
    for (const end of [from, to]) await phone.tap(end)
    assert.deepEqual(await phone.marks(), before)
    await expectWayOut(phone)
    assert.deepEqual(await phone.marks(), before)
  }
})
