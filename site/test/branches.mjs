#!/usr/bin/env node
// Spends all of the opening bolt's ink on the longest chain of branches, with the browser's own touches.
import { deepEqual, match, ok } from "node:assert/strict"
import { runChecks } from "./chromium.mjs"

const [width, height] = [880, 560]

const look = tab => tab.run(async () => {
  await until(() => find(".shore"))
  await frame()
  return {
    figures: figures(),
    caption: find(".caption").textContent,
    ground: find(".shore").getBoundingClientRect().y,
  }
})

async function lookWhenHeard(tab) {
  await tab.run(() => ready())
  return look(tab)
}

// Places are in meters, and the sky is 2,560 of them high.
async function touch(tab, ground, places) {
  for (const [i, [across, up]] of places.entries()) {
    const touchPoints = [{ x: width / 2 + across * ground / 2_560, y: ground - up * ground / 2_560 }]
    await tab.send("Input.dispatchTouchEvent", { type: i ? "touchMove" : "touchStart", touchPoints })
  }

  await tab.send("Input.dispatchTouchEvent", { type: "touchEnd", touchPoints: [] })
}

// From the trunk, this snakes to and fro in paces of 160 m.
function snake() {
  const places = [[720, 600]]
  for (let row = 0; row < 8; row++) {
    const pace = ([across, up]) => places.push([places.at(-1)[0] + across, places.at(-1)[1] + up])
    for (let i = 0; i < (row ? 10 : 13); i++) pace([row % 2 ? -160 : 160, 0])
    pace([0, 160])
  }

  return places
}

async function spendsAllInk(tab) {
  await tab.send("Emulation.setDeviceMetricsOverride", { width, height, deviceScaleFactor: 1, mobile: false })
  await tab.send("Emulation.setTouchEmulationEnabled", { enabled: true })
  const opening = await lookWhenHeard(tab), places = snake()

  // The opening line leaves 12,649 m, which is 79 paces if each begins just at the last one's tip.
  let added = 0
  for (let before = opening; ; added++) {
    await touch(tab, opening.ground, places.slice(added, added + 2))
    const after = await look(tab)
    if (after.figures[3] === before.figures[3]) break
    before = after
  }

  const full = await lookWhenHeard(tab)
  ok(added === 78 || added === 79, `${added} branches were added`)
  match(full.caption, /^The ink is used up/)

  // The router holds the address back after so many quick changes.
  await tab.run(async () => {
    await pause(1_500)
    const link = location.hash
    location.hash = ""
    await pause(1_500)
    location.hash = link
    await pause(1_500)
  })

  deepEqual((await lookWhenHeard(tab)).figures, full.figures)

  // The chain hangs from the trunk, so all 1,496 segments of the forks go.
  const flipForks = async () => {
    await tab.run(() => find("[role=switch]").click())
    return lookWhenHeard(tab)
  }

  const count = ({ figures }) => Number(figures[3].replace(",", ""))
  deepEqual(count(await flipForks()), count(full) - 1_496)
  deepEqual((await flipForks()).figures, full.figures)

  // The fifth branch is clear of the forks, and all the later ones hang from it.
  await touch(tab, opening.ground, [[1_440, 600]])
  const left = count(await look(tab)) - 2_065
  ok(4 * 20 <= left && left < 5 * 40, `${left} of the branches' segments are left`)
}

const checks = { "a chain of branches takes all the ink, fits in a link, outlasts the forks, and goes at a tap": spendsAllInk }
await runChecks(checks, "", (tab, check) => check(tab))
