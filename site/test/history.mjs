#!/usr/bin/env node
// Works the built page's history by keyboard, for two things that a page test doesn't see: the limit
// on how often an address may change, and whether a key is left to the browser.
import { deepEqual } from "node:assert/strict"
import { runChecks } from "./chromium.mjs"

// These run in the page.
const helpers = `
  const look = () => [figures()[3], find(".listener").ariaValueNow]

  async function tryShape(index) {
    document.querySelectorAll(".shapes button")[index].click()
    await frame()
    return look()
  }

  async function holdKey() {
    const key = { key: "ArrowRight", shiftKey: true, bubbles: true }
    for (let press = 0; press < 230; press++) {
      find(".listener").dispatchEvent(new KeyboardEvent("keydown", { ...key, repeat: press > 0 }))
      await pause(0)
    }

    find(".listener").dispatchEvent(new KeyboardEvent("keyup", key))
    await frame()
    return look()
  }

  async function go(steps) {
    history.go(steps)
    await new Promise(resolve => addEventListener("popstate", resolve, { once: true }))
    await frame()
    return look()
  }
`

// Each gives what it found, and what it should have.
const checks = {
  "bolts that come straight after a long walk are each a step": async () => {
    await ready()
    await tryShape(0)
    const left = [await holdKey(), await tryShape(1), await tryShape(2)]
    await tryShape(3)
    return [[await go(-1), await go(-1), await go(-1)].reverse(), left]
  },

  "Back straight after a long walk doesn't lose the end of it": async () => {
    await ready()
    const earlier = await tryShape(0)
    await tryShape(1)
    const later = await holdKey()
    return [[await go(-1), await go(1)], [earlier, later]]
  },

  "the sliders leave the keys for Back and Forward to the browser": async () => {
    await ready()
    const before = look(), taken = []
    for (const slider of document.querySelectorAll("[role=slider]")) {
      for (const modifier of ["altKey", "metaKey"]) {
        for (const key of ["ArrowLeft", "ArrowRight", "Home"]) {
          const options = { key, [modifier]: true, bubbles: true, cancelable: true }
          if (!slider.dispatchEvent(new KeyboardEvent("keydown", options))) {
            taken.push(`${slider.ariaLabel}: ${modifier} ${key}`)
          }
        }
      }
    }

    await frame()
    return [[taken, look()], [[], before]]
  },
}

await runChecks(checks, helpers, async (tab, check) => deepEqual(...await tab.run(check)))
