#!/usr/bin/env node
// Reads every pixel behind the caption and "you", wherever the browser has laid out their letters. A
// page test can only read one pixel at a time, and only knows the boxes of elements.
import { deepEqual, ok } from "node:assert/strict"
import { runChecks } from "./chromium.mjs"

// A low zigzag, whose reflection is all over the lake.
const zigzag = "AQAAAAEAAAAA-ogETPtuABT8VARM_ToAFP4gBEz_BgAU_-wETADSABQBuARMAp4AFAOEBEwEagAUBVAETAAN"

// Each is a width, a height, and how many of the screen's pixels make one of the page's.
const screens = [[320, 568, 2], [375, 553, 3], [390, 900, 1], [800, 380, 1.5], [1_280, 800, 1]]

const look = tab => tab.run(async () => {
  await ready()
  await frame()

  const canvas = find("#bolt"), bounds = canvas.getBoundingClientRect()
  const painted = ({ x, y, width, height }) => {
    const box = [x - bounds.x, y - bounds.y, width, height].map(size => size * canvas.width / bounds.width)
    const { data } = canvas.getContext("2d").getImageData(...box)
    return data.filter((alpha, at) => at % 4 === 3 && alpha > 0).length
  }

  const behind = selector => {
    const letters = document.createRange()
    letters.selectNodeContents(find(selector))
    return painted(letters.getBoundingClientRect())
  }

  const shore = find(".shore").getBoundingClientRect()
  return {
    caption: find(".caption").textContent,
    behindWords: [behind(".caption"), behind(".listener span")],
    onLake: painted({ x: shore.x, y: shore.y + 8, width: shore.width, height: 12 }),
  }
})

// Goes through much of what moves those words or changes them. Some of it leaves the bolt as it is.
async function keepsWordsClear(tab, [width, height, deviceScaleFactor]) {
  const resize = (width, height) => {
    const screen = { width, height, deviceScaleFactor, mobile: false }
    return tab.send("Emulation.setDeviceMetricsOverride", screen)
  }

  const mouse = (type, x, y) => {
    const buttons = type === "mouseReleased" ? 0 : 1
    return tab.send("Input.dispatchMouseEvent", { type, x, y, button: "left", buttons, clickCount: 1 })
  }

  const press = (selector, key) => tab.run(`() => {
    const event = new KeyboardEvent("keydown", { key: "${key}", bubbles: true })
    find("${selector}").dispatchEvent(event)
  }`)

  const shore = () => tab.run(() => find(".shore").getBoundingClientRect().y + 9)
  const steps = {
    "opening a link": () => tab.run(`() => { location.hash = "${zigzag}" }`),
    "beginning a line": () => mouse("mousePressed", 60, 100),
    "a line that's too short": () => mouse("mouseReleased", 60, 100),
    "a step": () => press(".listener", "ArrowRight"),
    "pressing the ground": async () => mouse("mousePressed", width * 0.4, await shore()),
    "a drag": async () => mouse("mouseMoved", width * 0.6, await shore()),
    // There's nothing to reflect until the bolt has come down.
    "a flash": async () => {
      await mouse("mouseReleased", width * 0.6, await shore())
      await tab.run(() => until(() => find(".cursor")))
    },
    "stopping it": () => press(".listener", "Escape"),
    "a moment of the thunder": () => press(".plot", "ArrowRight"),
    "scrolling": () => tab.run(() => scrollTo(0, 60)),
    "a step to the edge": () => press(".listener", "Home"),
    "turning the screen": () => resize(height, width),
  }

  await resize(width, height)
  await look(tab)
  const captions = new Set()
  for (const [step, take] of Object.entries(steps)) {
    await take()
    const { caption, behindWords, onLake } = await look(tab)
    deepEqual(behindWords, [0, 0], `after ${step}, ${behindWords.join(" and ")} pixels are behind them`)
    ok(onLake > 50, `after ${step}, there's no reflection`)
    captions.add(caption)
  }

  ok(captions.size >= 6, `there were only ${captions.size} captions`)
}

const checks = Object.fromEntries(screens.map(screen => {
  return [`no reflection is behind the caption or "you" at ${screen.join("x")}`, screen]
}))

await runChecks(checks, "", keepsWordsClear)
