// Importing this starts the built server and Chromium, and signs in as Kim, the first lead. The
// script is skipped if Chromium doesn't start.
import assert from "node:assert/strict"
import { spawn } from "node:child_process"
import { randomUUID } from "node:crypto"
import { once } from "node:events"
import { writeFileSync } from "node:fs"
import { setTimeout as sleep } from "node:timers/promises"

const { PROGRAM, URL, SKIP_FILE } = process.env
const [email, password] = ["kim@example.com", "a-password"]

const server = spawn(PROGRAM, {
  env: { ...process.env, ADMIN_EMAIL: email, ADMIN_PASSWORD: password },
  stdio: "ignore",
})
const flags = ["--headless", "--remote-debugging-pipe", "--user-data-dir=profile"]
if (process.getuid() === 0) flags.push("--no-sandbox") // Chromium has none for root.
const browser = spawn("chromium", flags, { stdio: ["ignore", "ignore", "ignore", "pipe", "pipe"] })
process.on("exit", () => [server, browser].forEach(child => child.kill()))
setTimeout(() => assert.fail("It took over five minutes."), 300_000)

// ## Driving Chromium

const waiting = new Map()
let lastId = 0, unread = "", sessionId

browser.stdio[3].on("error", () => {})
browser.stdio[4].setEncoding("utf8").on("data", chunk => {
  const messages = (unread + chunk).split("\0")
  unread = messages.pop()
  for (const message of messages.map(it => JSON.parse(it))) waiting.get(message.id)?.(message)
})

export async function command(method, params) {
  const id = ++lastId
  browser.stdio[3].write(JSON.stringify({ id, sessionId, method, params }) + "\0")
  const { result, error } = await new Promise(resolve => waiting.set(id, resolve))
  assert.ifError(error)
  return result
}

export async function evaluate(expression) {
  const options = { expression, awaitPromise: true, returnByValue: true }
  const { result, exceptionDetails } = await command("Runtime.evaluate", options)
  assert.ifError(exceptionDetails)
  return result.value
}

export async function visit(path, selector) {
  await evaluate("window.isLeaving = true")
  await command("Page.navigate", { url: URL + path })
  await waitUntil(`!window.isLeaving && document.readyState === "complete"`)

  // The server draws a screen first, and the page may draw it again as it takes over.
  await waitUntil(`document.getElementById("first-draw") === null`)
  await waitFor(selector)
}

export const waitFor = selector => waitUntil(`document.querySelector("${selector}") !== null`)

export async function waitUntil(expression) {
  for (let tries = 0; !await evaluate(expression); tries++) {
    assert(tries < 3000, `This never came true: ${expression}`)
    await sleep(20)
  }
}

// Calls an export from the page, which has the session's cookie.
export async function call(name, args = {}) {
  const headers = { "Content-Type": "application/json", "Idempotency-Key": randomUUID() }
  const request = JSON.stringify({ method: "POST", headers, body: JSON.stringify(args) })
  const [isOk, text] = await evaluate(
    `fetch("/_calls/${name}", ${request}).then(async reply => [reply.ok, await reply.text()])`,
  )
  assert(isOk, `${name}: ${text}`)
  return text && JSON.parse(text)
}

// ## Steps in the lab

export const [p1, shoulder, elbow] = [1, 1, 2]

export const addTest = (name, position) =>
  call("bench_tests/add", { details: { name, positions: [position] } })

export async function runTest(test, verdict, notes, robot = p1) {
  const id = await call("runs/open", { robot, test })
  await call("runs/finish", { id, verdict, notes })
  return id
}

export async function swap(...fittings) {
  const steps = fittings.map(([position, serial, robot = p1]) => ({ robot, position, serial }))
  await call("swaps/record", { steps, seen: await call("swaps/preview", { steps }), reason: "New" })
}

export async function correct(id, notes) {
  const saved = (await call("run_reports/one", { id })).notes.words
  await call("runs/correct", { id, change: { was: saved, now: notes }, reason: "In full" })
}

export async function signOff(robot = p1) {
  const { statement } = await call("sign_offs/draft", { robot })
  const waivers = statement.tests
    .filter(it => it.standing !== "stands")
    .map(it => ({ test: it.test, words: "The arm stays parked" }))
  return call("sign_offs/sign", { seen: statement, purpose: "Cadaver lab", waivers })
}

// ## Signing in

const stopped = Promise.race([once(browser, "exit"), once(browser, "close")]).catch(() => {})
const target = await Promise.race([command("Target.createTarget", { url: "about:blank" }), stopped])
if (!target?.targetId) {
  writeFileSync(SKIP_FILE, "Chromium didn't start.")
  process.exit(0)
}

sessionId = (await command("Target.attachToTarget", { ...target, flatten: true })).sessionId
while (!await fetch(`${URL}/healthz`).then(reply => reply.ok, () => false)) await sleep(50)
await visit("/", "form")
await call("account/sign_in", { email, password })
