#!/usr/bin/env node
// Works the built page with a mouse whose release goes missing, which a page test can't do. That
// happens when a menu opens during a drag, as it does for a right click, or Ctrl and a click on a Mac.
import { deepEqual } from "node:assert/strict"
import { runChecks } from "./chromium.mjs"

const [width, height] = [800, 600]

// The page has a frame or two to draw each move before it's read.
const look = tab => tab.run(async () => {
  const find = selector => document.querySelector(selector)
  do await new Promise(requestAnimationFrame); while (!find(".wave"))
  await new Promise(requestAnimationFrame)
  return {
    segments: find("dl div:last-child dd").textContent,
    standing: find(".listener").ariaValueNow,
    isDragging: find(".rings.in-use") !== null,
  }
})

function mouseOf(tab) {
  const send = (type, button, buttons) => ([x, y]) => {
    return tab.send("Input.dispatchMouseEvent", { type, x, y, button, buttons, clickCount: 1 })
  }

  return {
    hover: send("mouseMoved", "none", 0),
    press: send("mousePressed", "left", 1),
    drag: send("mouseMoved", "left", 1),
    release: send("mouseReleased", "left", 0),
  }
}

const checks = {
  "a line whose release went missing doesn't take the bolt's place at the next click": async tab => {
    const mouse = mouseOf(tab), before = await look(tab)
    await mouse.press([100, 50])
    await mouse.drag([110, 150])
    await mouse.hover([300, 200])
    await mouse.press([300, 200])
    await mouse.release([300, 200])
    deepEqual(await look(tab), before)
  },
}

await runChecks(checks, "", async (tab, check) => {
  const screen = { width, height, deviceScaleFactor: 1, mobile: false }
  await tab.send("Emulation.setDeviceMetricsOverride", screen)
  await check(tab)
})
