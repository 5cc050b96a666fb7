#!/usr/bin/env node
// A finger's tap counts where its middle lands, however wide the finger is.
import assert from "node:assert/strict"

import { between, moved, withPhone } from "./phone.mjs"

const widths = [2, 20, 30]

// The tips of a ball's tufts are this part of the way to the next cell's middle.
const rim = 0.35

// The points lie evenly over the ball, and the first is on its rim.
function spreadOver(ball, count, turn) {
  return Array.from({ length: count }, (_, at) => {
    const length = rim * ball.pitch * Math.sqrt(1 - at / count), angle = turn + 2.4 * at
    return moved(ball, length * Math.cos(angle), length * Math.sin(angle))
  })
}

async function expectPicks(phone, place, point, width) {
  const { tracks } = await phone.marks()
  await phone.tap(point, width)
  const tap = { place, point, width }
  assert.deepEqual({ tap, ...await phone.marks() }, { tap, picked: place, tracks })
  await phone.press("Escape")
}

// Two tracks may cross at the point, and then either may go.
async function expectRubsOut(phone, point, width, tracksThere) {
  const before = await phone.marks()
  await phone.tap(point, width)
  const { picked, tracks } = await phone.marks()
  const lost = before.tracks.filter(track => !tracks.includes(track))
  const message = JSON.stringify({ point, width, tracksThere, picked, lost })
  assert.ok(picked == "" && lost.length == 1 && tracksThere.includes(lost[0]), message)
  await phone.link(...lost[0].split(" "))
}

// Halfway between each two cells of a track, there's no ball.
async function gapsOf(phone, track) {
  const [start, end] = await Promise.all(track.split(" ").map(place => phone.dot(place)))
  const cells = Math.round(Math.hypot(end.x - start.x, end.y - start.y) / start.pitch)
  return Array.from({ length: cells }, (_, at) => ({ track, ...between(start, end, (at + 0.5) / cells) }))
}

await withPhone(async phone => {
  // This track rolls over the ball.
  await phone.open("tangle", 1)
  await phone.link("3/7", "6/10")
  assert.deepEqual((await phone.marks()).tracks, ["3/7 6/10"])
  const ball = await phone.dot("5/9")
  for (const point of [moved(ball, 0, -7), ...spreadOver(ball, 30, 0)]) {
    for (const width of [2, 30]) await expectPicks(phone, "5/9", point, width)
  }

  // This one only passes by.
  await phone.open("stampede", 1)
  await phone.link("10/5", "12/5")
  await phone.tap(moved(await phone.dot("12/4"), 4, -7), 20)
  assert.deepEqual(await phone.marks(), { picked: "12/4", tracks: ["10/5 12/5"] })

  // A screen reader's click has no press, and counts as it's sent, even after a finger's drag.
  await phone.open("ramble", 1)
  await phone.slide([await phone.dot("1/2")], [await phone.dot("1/4")])
  assert.deepEqual(await phone.marks(), { picked: "", tracks: ["1/2 1/4"] })
  await phone.run(() => document.querySelector(".track").dispatchEvent(new PointerEvent("click", { bubbles: true })))
  assert.deepEqual(await phone.marks(), { picked: "", tracks: [] })

  // Every ball and every track, on the two most crowded maps.
  for (const level of ["tangle", "stampede"]) {
    await phone.open(level, 1)
    const places = await phone.places()
    await phone.takeHints(places.length / 3 * 2 - 1)
    for (const [turn, place] of places.entries()) {
      for (const [at, point] of spreadOver(await phone.dot(place), 3, turn).entries()) {
        await expectPicks(phone, place, point, widths[(turn + at) % 3])
      }
    }

    const { tracks } = await phone.marks()
    const gaps = (await Promise.all(tracks.map(track => gapsOf(phone, track)))).flat()
    for (const [at, gap] of gaps.entries()) {
      const there = gaps.filter(other => Math.hypot(other.x - gap.x, other.y - gap.y) < 1)
      await expectRubsOut(phone, gap, widths[at % 3], there.map(other => other.track))
    }
  }
})
