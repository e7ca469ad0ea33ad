// Runs in the tab before the page does. The page's AudioContext becomes one that renders to memory,
// so the browser's own Web Audio makes every sample that a speaker would get. Neither the sound nor
// the picture moves on until a check says so, which keeps a slow machine from changing the result.

const rate = 16_000
const browser = { allowsSound: true, latency: 0, frameTime: 0, starts: 0, context: null, file: null }

window.AudioContext = class extends OfflineAudioContext {
  #isAwake = false

  constructor({ sampleRate = 48_000 } = {}) {
    super({ numberOfChannels: 2, length: 14 * sampleRate, sampleRate })
    browser.context = this
  }

  get state() { return this.#isAwake && browser.allowsSound ? "running" : "suspended" }
  get outputLatency() { return browser.latency }
  async resume() { this.#isAwake = true }
}

const startSource = AudioBufferSourceNode.prototype.start
AudioBufferSourceNode.prototype.start = function (...times) {
  browser.starts += 1
  startSource.apply(this, times)
}

const requestFrame = requestAnimationFrame.bind(window)
window.requestAnimationFrame = callback => requestFrame(() => callback(browser.frameTime))

const addressOf = URL.createObjectURL
URL.createObjectURL = blob => {
  browser.file = blob
  return addressOf(blob)
}

function expect(isTrue, complaint) {
  if (!isTrue) throw new Error(complaint)
}

// Moves the picture's clock on, and lets the page notice.
async function advance(milliseconds) {
  browser.frameTime += milliseconds
  for (let count = 0; count < 3; count++) await frame()
}

async function click(label) {
  [...document.querySelectorAll("button")].find(button => button.textContent === label).click()
  await advance(0)
}

async function press(selector, key) {
  find(selector).dispatchEvent(new KeyboardEvent("keydown", { key, bubbles: true }))
  await advance(0)
}

// Strikes, and goes on to the flash, which is half a second later.
async function strike() {
  const starts = browser.starts
  await press(".listener", "Enter")
  await advance(500)
  await until(() => browser.allowsSound ? browser.starts > starts : find(".cursor"))
}

// The two tracks of the file that "Save sound" gives, from -1 to 1.
async function savedSound() {
  await ready()
  browser.file = null
  await click("Save sound")
  await until(() => browser.file)
  const samples = new Int16Array(await browser.file.arrayBuffer(), 44)
  return [0, 1].map(ear => {
    return Float32Array.from(samples.filter((_, at) => at % 2 === ear), sample => sample / 32_767)
  })
}

// The two tracks that reach the speaker. `steps` has what to do at some of the seconds on the way.
async function record(steps = {}) {
  const { context } = browser
  const taken = Object.entries(steps).map(async ([second, step]) => {
    await context.suspend(Number(second))
    await step()
    await OfflineAudioContext.prototype.resume.call(context)
  })

  const [sound] = await Promise.all([context.startRendering(), ...taken])
  return [0, 1].map(ear => sound.getChannelData(ear))
}

// Between two seconds, each ear has to hear `track` at this level, begun `late` samples late. The
// tolerance is a thirtieth of the file's smallest step.
function expectSound(heard, track, { from = 0, to = 14, level = 0.64, late = 0 } = {}) {
  for (const [ear, name] of ["left", "right"].entries()) {
    for (let at = Math.round(from * rate); at < to * rate; at++) {
      const [found, wanted] = [heard[ear][at], level * (track[ear][at - late] ?? 0)]
      if (Math.abs(found - wanted) < 1e-6) continue
      throw new Error(`at ${at / rate} s the ${name} ear heard ${found}, and not ${wanted}`)
    }
  }
}

const silence = [[], []]
const firstSample = track => track.findIndex(sample => sample !== 0)
