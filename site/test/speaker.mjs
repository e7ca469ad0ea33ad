#!/usr/bin/env node
// Listens to the built page's real speaker, which the page tests replace with a fake. The checks run
// in the tab, with the helpers in studio.js. They compare what's heard with the saved file, which
// sharing.tests compares with the thunder that the proofs are about.
import { readFileSync } from "node:fs"
import { runChecks } from "./chromium.mjs"

const checks = {
  "each ear hears its own track, and nothing until the nearest segment is due": async () => {
    const track = await savedSound()
    await strike()
    const heard = await record()
    expectSound(heard, track)

    // The distance is shown to the nearest meter, and half a meter takes 24 samples.
    const due = parseFloat(figures()[0]) / 343 * rate
    for (const first of heard.map(firstSample)) {
      expect(Math.abs(first - due) <= 24, `the first sound is at sample ${first}, and not ${due}`)
    }
  },

  "Stop fades the thunder out within a tenth of a second, without a click": async () => {
    const track = await savedSound()
    await strike()
    const heard = await record({ 4: () => click("Stop") })
    expectSound(heard, track, { to: 4 })
    expectSound(heard, silence, { from: 4.101 })

    // How much of the thunder is left in the 5 ms from this second.
    const shareAt = second => {
      const size = sound => Math.hypot(...sound[0].subarray(second * rate, second * rate + 80))
      return size(heard) / (0.64 * size(track))
    }

    expect(shareAt(4) > 0.7 && shareAt(4.09375) < 0.01, "it doesn't fade")
  },

  "after a move, only the thunder for the new place is heard": async () => {
    const before = await savedSound()
    await strike()
    const heard = await record({
      4: async () => {
        await press(".listener", "ArrowRight")
        await strike()
      },
    })

    const after = await savedSound()
    expect(firstSample(after[0]) < firstSample(before[0]), "the listener didn't come nearer")
    expectSound(heard, before, { to: 4 })
    expectSound(heard, after, { from: 4.101, late: 4 * rate })
  },

  "a second strike takes the place of the first": async () => {
    const track = await savedSound()
    await strike()
    const heard = await record({ 4: strike })
    expectSound(heard, track, { from: 4.101, late: 4 * rate })
  },

  "the timeline plays on from the very sample that it shows": async () => {
    const track = await savedSound()
    for (const key of ["ArrowRight", "ArrowRight", "Enter"]) await press(".plot", key)
    await until(() => browser.starts > 0)
    expectSound(await record(), track, { late: -firstSample(track[0]) - 0.2 * rate })
  },

  "the volume changes a thunder that's already playing": async () => {
    const track = await savedSound()
    await strike()
    const heard = await record({
      4: async () => {
        find(".volume input").value = "50"
        find(".volume input").dispatchEvent(new Event("input", { bubbles: true }))
        await advance(0)
      },
    })

    expectSound(heard, track, { to: 4 })
    expectSound(heard, track, { from: 4, level: 0.25 })
  },

  "sound that's allowed late joins in step with the picture": async () => {
    browser.allowsSound = false
    const track = await savedSound()
    await strike()
    await advance(2_000)
    browser.allowsSound = true
    await until(() => browser.starts > 0)
    expectSound(await record(), track, { late: -2 * rate })
  },

  "the picture waits as long as the browser says that its sound takes": async () => {
    browser.latency = 0.3
    await savedSound()
    await strike()
    await advance(2_000)
    const shown = find(".cursor").textContent
    expect(shown === "1.7 s", `two seconds into the sound, the picture is at ${shown}`)
  },

  "the picture waits for headphones that were slow to wake": async () => {
    await savedSound()
    await strike()
    browser.latency = 0.3
    await advance(2_000)
    const shown = find(".cursor").textContent
    expect(shown === "1.7 s", `two seconds into the sound, the picture is at ${shown}`)
  },

  // Chromium pauses the sound of a page that's been left, and resumes it on Back.
  "a sound that was paused for two seconds catches up with the picture": async () => {
    const track = await savedSound()
    await strike()
    const heard = await record({ 1: () => advance(3_000) })
    expectSound(heard, track, { from: 1.101, late: -2 * rate })
  },

  "a sound that was paused until the strike was over isn't heard afterward": async () => {
    await savedSound()
    await strike()
    expectSound(await record({ 4: () => advance(20_000) }), silence, { from: 4.101 })
  },

  "a browser that doesn't say how long its sound takes still plays the thunder": async () => {
    delete AudioContext.prototype.outputLatency
    const track = await savedSound()
    await strike()
    expectSound(await record(), track)
  },
}

// Five times a second, something may happen to the speaker. Whatever it is, the sound has to go on
// from the time since the flash, and the picture has to show what's coming out, and never go back.
async function staysInStep(seed) {
  const pick = choices => choices[(seed = seed * 48_271 % 2_147_483_647) % choices.length]
  const track = await savedSound()
  await strike()

  const steps = {}, sinceFlash = {}
  let now = 0, shown = 0
  for (let step = 1; step <= 25; step++) {
    steps[step / 5] = async () => {
      const gap = pick([0, 0, 0, 0, 0, 0, 300, 900])
      browser.latency = pick([browser.latency, browser.latency, 0, 0.2, 0.5])

      // Some browsers say that they've paused the sound, and some don't.
      browser.allowsSound = gap === 0 || pick([true, false])
      await advance(200 + gap)
      if (!browser.allowsSound) {
        browser.allowsSound = true
        await advance(0)
      }

      sinceFlash[step / 5] = now += 200 + gap
      shown = Math.max(shown, now - 1_000 * browser.latency)
      const isOver = shown / 1_000 >= track[0].length / rate
      const wanted = isOver ? null : `${(shown / 1_000).toFixed(1)} s`
      const found = find(".cursor")?.textContent ?? null
      expect(found === wanted, `at ${now} ms the picture is at ${found}, and not ${wanted}`)
    }
  }

  const heard = await record(steps)
  for (const [second, milliseconds] of Object.entries(sinceFlash)) {
    const late = Math.round((second - milliseconds / 1_000) * rate)
    expectSound(heard, track, { from: Number(second) + 0.101, to: Number(second) + 0.199, late })
  }
}

for (const seed of [1, 2, 3, 4, 5, 6]) {
  checks[`the sound and the picture stay in step through mishaps, with seed ${seed}`] =
    `() => (${staysInStep})(${seed})`
}

const studio = readFileSync(new URL("studio.js", import.meta.url), "utf8")
await runChecks(checks, studio, (tab, check) => tab.run(check))
