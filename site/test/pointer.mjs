#!/usr/bin/env node
// Works the built page with a mouse whose release goes missing, which a page test can't do. That
// happens when a menu opens during a drag, as it does for a right click, or Ctrl and a click on a Mac.
import { deepEqual, equal } from "node:assert/strict"
import { runChecks } from "./chromium.mjs"

const [width, height] = [800, 600]

// The page has a frame or two to draw each move before it's read.
const look = tab => tab.run(async () => {
  await ready()
  await frame()
  return {
    segments: figures()[3],
    standing: find(".listener").ariaValueNow,
    isDragging: find(".rings.in-use") !== null,
  }
})

function mouseOf(tab) {
  const send = (type, button, buttons) => ([x, y]) => {
    return tab.send("Input.dispatchMouseEvent", { type, x, y, button, buttons, clickCount: 1 })
  }

  return {
    hover: send("mouseMoved", "none", 0),
    press: send("mousePressed", "left", 1),
    drag: send("mouseMoved", "left", 1),
    release: send("mouseReleased", "left", 0),
  }
}

const middleOf = (tab, selector) => tab.run(`() => {
  const { x, y, width, height } = find("${selector}").getBoundingClientRect()
  return [x + width / 2, y + height / 2]
}`)

const checks = {
  "a line whose release went missing doesn't take the bolt's place at the next click": async tab => {
    const mouse = mouseOf(tab), before = await look(tab)
    await mouse.press([100, 50])
    await mouse.drag([110, 150])
    await mouse.hover([300, 200])
    await mouse.press([300, 200])
    await mouse.release([300, 200])
    deepEqual(await look(tab), before)
  },
}

// Where each kind of drag begins.
const starts = {
  "a line": () => [100, 50],
  "a branch": async tab => {
    // The trunk passes through (330, 1150), and the sky is 2,560 m high.
    const ground = await tab.run(() => find(".shore").getBoundingClientRect().y)
    return [width / 2 + 330 * ground / 2_560, ground - 1_150 * ground / 2_560]
  },
  "a walk from the ground": tab => middleOf(tab, ".shore"),
  "a walk by the figure": tab => middleOf(tab, ".listener"),
}

// What the mouse does next, and what that changes when there has been no drag at all.
const sequels = {
  "a move": async (tab, mouse) => {
    await mouse.hover([650, 200])
    return {}
  },
  "a click in the sky": async (tab, mouse) => {
    await mouse.press([650, 200])
    await mouse.release([650, 200])
    return {}
  },
  "a click on the ground": async (tab, mouse) => {
    const middle = await middleOf(tab, ".shore")
    await mouse.press(middle)
    await mouse.release(middle)
    return { standing: "0" }
  },
}

for (const [drag, start] of Object.entries(starts)) {
  for (const [next, sequel] of Object.entries(sequels)) {
    checks[`${drag} that's never released leaves no trace after ${next}`] = async tab => {
      const mouse = mouseOf(tab), before = await look(tab)
      await mouse.press(await start(tab))
      await mouse.drag([600, 150])
      equal((await look(tab)).isDragging, true)
      const change = await sequel(tab, mouse)
      deepEqual(await look(tab), { ...before, ...change })
    }
  }
}

await runChecks(checks, "", async (tab, check) => {
  const screen = { width, height, deviceScaleFactor: 1, mobile: false }
  await tab.send("Emulation.setDeviceMetricsOverride", screen)
  await check(tab)
})
