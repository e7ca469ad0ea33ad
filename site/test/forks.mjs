#!/usr/bin/env node
// Flips the built page's Forks switch with the browser's own mouse and history. A browser may put
// a checkbox back by itself as it goes through the history, and then the switch would lie.
import { deepEqual } from "node:assert/strict"
import { runChecks } from "./chromium.mjs"

const on = { isOn: true, segments: "2,065" }, off = { isOn: false, segments: "569" }

// The pause gives the browser time to do that.
const look = tab => tab.run(async () => {
  await ready()
  await pause(300)
  return { isOn: find("[role=switch]").checked, segments: figures()[3] }
})

async function flip(tab) {
  const { x, y } = await tab.run(() => {
    const label = find(".forks")
    label.scrollIntoView()
    const box = label.getBoundingClientRect()
    return { x: box.right - 10, y: box.y + box.height / 2 }
  })

  for (const type of ["mousePressed", "mouseReleased"]) {
    await tab.send("Input.dispatchMouseEvent", { type, x, y, button: "left", clickCount: 1 })
  }

  return look(tab)
}

const go = async (tab, steps) => {
  await tab.run(`() => new Promise(done => {
    addEventListener("popstate", done, { once: true })
    history.go(${steps})
  })`)

  return look(tab)
}

async function followsHistory(tab) {
  deepEqual([await look(tab), await flip(tab), await flip(tab), await flip(tab)], [on, off, on, off])
  deepEqual([await go(tab, -1), await go(tab, -1), await go(tab, -1)], [on, off, on])
  deepEqual([await go(tab, 2), await go(tab, 1), await go(tab, -2)], [on, off, off])
  deepEqual([await flip(tab), await go(tab, -1)], [on, off])
}

const checks = { "after Back and Forward, the switch shows what the bolt has": followsHistory }
await runChecks(checks, "", (tab, check) => check(tab))
