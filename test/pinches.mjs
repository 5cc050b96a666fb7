#!/usr/bin/env node
// Two fingers never make a move.
import assert from "node:assert/strict"

import { between, moved, withPhone } from "./phone.mjs"

// Once a second finger is down, each of these may follow any other, until no finger is left.
const steps = ["down", "down", "move", "move", "up", "up", "up"]

let seed = 1

function oneOf(choices) {
  seed = seed * 48271 % 2147483647
  return choices[seed % choices.length]
}

// Everything that a move or a refusal would change.
async function stateOf(phone) {
  const rest = await phone.run(() => ({
    guidance: document.querySelector(".guide").textContent,
    saved: { ...localStorage },
  }))
  return { ...await phone.marks(), ...rest }
}

// The first finger may begin a drag before the second comes down.
async function playFingers(phone, spots) {
  const before = await stateOf(phone), story = []
  let fingers = [], nextId = 0
  const take = async step => {
    const finger = oneOf(fingers), { x, y } = oneOf(oneOf(spots))
    story.push({ step, finger: step == "down" ? nextId : finger.id, x, y })
    if (step == "down") {
      fingers.push({ x, y, id: nextId++ })
      await phone.touch("touchStart", fingers)
    } else if (step == "move") {
      for (const part of [0.5, 1]) {
        Object.assign(finger, between(finger, { x, y }, part))
        await phone.touch("touchMove", fingers)
      }
    } else {
      await phone.touch("touchEnd", [finger])
      fingers = fingers.filter(other => other != finger)
    }
  }

  for (const step of oneOf([["down", "down"], ["down", "move", "down"]])) await take(step)
  while (fingers.length > 0) {
    assert.deepEqual({ story, ...await stateOf(phone) }, { story, ...before })
    await take(fingers.length == 3 ? "up" : oneOf(steps))
  }

  await phone.settle()
  assert.deepEqual({ story, ...await stateOf(phone) }, { story, ...before })
}

await withPhone(async phone => {
  await phone.open("ramble", 1)
  await phone.link("6/5", "3/6")
  const linked = { picked: "", tracks: ["6/5 3/6"] }
  const start = await phone.dot("6/5"), ice = moved(start, -20, 35)
  await phone.slide([ice, start], [ice, await phone.dot("3/6")])
  assert.deepEqual(await phone.marks(), linked)
  await phone.reload()
  assert.deepEqual(await phone.marks(), linked)
  await phone.tap(between(await phone.dot("6/5"), await phone.dot("3/6")))
  assert.deepEqual(await phone.marks(), { picked: "", tracks: [] })

  // A second finger calls off a drag that has begun.
  await phone.open("ramble", 1)
  const from = await phone.dot("1/2"), to = await phone.dot("1/4")
  await phone.touch("touchStart", [from])
  await phone.move([from], [to])
  await phone.touch("touchStart", [to, moved(to, 0, 140)])
  await phone.lift()
  assert.deepEqual(await phone.marks(), { picked: "", tracks: [] })
  await phone.slide([from], [to])
  assert.deepEqual(await phone.marks(), { picked: "", tracks: ["1/2 1/4"] })

  // A dot that was tapped stays picked through a pinch.
  await phone.open("ramble", 1)
  await phone.tap(await phone.dot("1/2"))
  const middle = await phone.dot("2/4")
  await phone.slide(...[60, 110].map(gap => [moved(middle, -gap, 0), moved(middle, gap, 0)]))
  assert.ok((await phone.view()).scale > 1, "the pinch didn't zoom in")
  assert.deepEqual(await phone.marks(), { picked: "1/2", tracks: [] })
  await phone.tap(await phone.dot("1/4"))
  assert.deepEqual(await phone.marks(), { picked: "", tracks: ["1/2 1/4"] })

  // Fingers come, go and move at random among dots, tracks, ice, and the page round the map.
  await phone.open("ramble", 1)
  await phone.takeHints(10)
  const dots = await Promise.all((await phone.places()).map(place => phone.dot(place)))
  const gaps = dots.map(dot => moved(dot, dot.pitch / 2, 0))
  const around = await Promise.all(["h1", ".guide", "[aria-label=Undo]"].map(it => phone.middleOf(it)))
  for (let round = 0; round < 60; round++) {
    await playFingers(phone, [dots, dots, dots, gaps, [...around, { x: 2, y: 300 }]])
    await phone.look(1, "h1")
  }
})
