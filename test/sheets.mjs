#!/usr/bin/env node
// Prints sign-offs on A4 with Chromium, and fails if a sheet ends with a heading. A scene can't do
// this, since its tab isn't split into sheets. It's skipped if Chromium doesn't start.
import assert from "node:assert/strict"
import { spawn } from "node:child_process"
import { randomUUID } from "node:crypto"
import { once } from "node:events"
import { writeFileSync } from "node:fs"
import { setTimeout as sleep } from "node:timers/promises"

const { PROGRAM, URL, SKIP_FILE } = process.env
const [email, password] = ["kim@example.com", "a-password"]

const server = spawn(PROGRAM, {
  env: { ...process.env, ADMIN_EMAIL: email, ADMIN_PASSWORD: password },
  stdio: "ignore",
})
const flags = ["--headless", "--remote-debugging-pipe", "--user-data-dir=profile"]
if (process.getuid() === 0) flags.push("--no-sandbox") // Chromium has none for root.
const browser = spawn("chromium", flags, { stdio: ["ignore", "ignore", "ignore", "pipe", "pipe"] })
process.on("exit", () => [server, browser].forEach(child => child.kill()))
setTimeout(() => assert.fail("It took over five minutes."), 300_000)

// ## Driving Chromium

const waiting = new Map()
let lastId = 0, unread = "", sessionId

browser.stdio[3].on("error", () => {})
browser.stdio[4].setEncoding("utf8").on("data", chunk => {
  const messages = (unread + chunk).split("\0")
  unread = messages.pop()
  for (const message of messages.map(it => JSON.parse(it))) waiting.get(message.id)?.(message)
})

async function command(method, params) {
  const id = ++lastId
  browser.stdio[3].write(JSON.stringify({ id, sessionId, method, params }) + "\0")
  const { result, error } = await new Promise(resolve => waiting.set(id, resolve))
  assert.ifError(error)
  return result
}

async function evaluate(expression) {
  const options = { expression, awaitPromise: true, returnByValue: true }
  const { result, exceptionDetails } = await command("Runtime.evaluate", options)
  assert.ifError(exceptionDetails)
  return result.value
}

async function visit(path, selector) {
  await command("Page.navigate", { url: URL + path })
  while (!await evaluate(`document.querySelector("${selector}") !== null`)) await sleep(20)
}

// Calls an export from the page, which has the session's cookie.
async function call(name, args) {
  const headers = { "Content-Type": "application/json", "Idempotency-Key": randomUUID() }
  const request = JSON.stringify({ method: "POST", headers, body: JSON.stringify(args) })
  const [isOk, text] = await evaluate(
    `fetch("/_calls/${name}", ${request}).then(async reply => [reply.ok, await reply.text()])`,
  )
  assert(isOk, `${name}: ${text}`)
  return text && JSON.parse(text)
}

// ## Reading what's printed

// A tagged PDF has a tree of the page's elements. This gives each piece of text in it, in reading
// order, with its sheet and any heading that it's in, such as "H2".
function piecesOf(pdf) {
  const objects = new Map([...pdf.matchAll(/^(\d+) 0 obj\n(.*?)endobj/gms)].map(it => it.slice(1)))
  const walk = (object, heading) => {
    heading ??= object.match(/\/S \/(H\d)/)?.[1]
    const children = object.match(/\/K (\[.*?\]|\d+( 0 R)?|<<.*?>>)/s)?.[1] ?? ""
    return [...children.matchAll(/<<.*?>>|(\d+)( 0 R)?/gs)].flatMap(([child, id, isElement]) => {
      if (isElement) return walk(objects.get(id), heading)
      if (child.includes("/OBJR")) return []
      return [{ sheet: (id ? object : child).match(/\/Pg (\d+)/)[1], heading }]
    })
  }

  return walk(objects.get(pdf.match(/\/StructTreeRoot (\d+)/)[1]))
}

// Returns how many sheets it took.
async function printAndCheck(name, { isPushedDown = false } = {}) {
  const a4 = { paperWidth: 8.27, paperHeight: 11.69, generateTaggedPDF: true }
  const pieces = piecesOf(atob((await command("Page.printToPDF", a4)).data))
  assert(pieces.some(it => it.heading), `${name} has no headings`)
  const lastOnEachSheet = new Map(pieces.map(it => [it.sheet, it]))
  assert([...lastOnEachSheet.values()].every(it => !it.heading), `${name} strands a heading`)
  const firstSection = pieces.find(it => it.heading === "H2")
  assert(isPushedDown || firstSection.sheet === pieces[0].sheet, `${name} wastes its first sheet`)
  return lastOnEachSheet.size
}

// Pushes all that follows the status down a little at a time, to bring each heading to a foot.
async function slideAndCheck(id) {
  await visit(`/sign-offs/${id}`, ".stated-parts")
  await evaluate(`gap = document.createElement("div")`)
  await evaluate(`document.querySelector(".sign-off-status").after(gap)`)
  for (let pixels = 0; pixels < 1000; pixels += 15) {
    await evaluate(`gap.style.height = "${pixels}px"`)
    await printAndCheck(`Sign-off ${id}, pushed down ${pixels} pixels,`, { isPushedDown: true })
  }
}

// ## The lab

const [p1, shoulder, elbow] = [1, 1, 2]

const addTest = (name, position) =>
  call("bench_tests/add", { details: { name, positions: [position] } })

async function runTest(test, verdict, notes) {
  await call("runs/finish", { id: await call("runs/open", { robot: p1, test }), verdict, notes })
}

async function swap(...fittings) {
  const steps = fittings.map(([position, serial]) => ({ robot: p1, position, serial }))
  await call("swaps/record", { steps, seen: await call("swaps/preview", { steps }), reason: "New" })
}

async function correct(id, notes) {
  const saved = (await call("run_reports/one", { id })).notes.words
  await call("runs/correct", { id, change: { was: saved, now: notes }, reason: "In full" })
}

async function signOff() {
  const { statement } = await call("sign_offs/draft", { robot: p1 })
  const waivers = statement.tests
    .filter(it => it.standing !== "stands")
    .map(it => ({ test: it.test, words: "The arm stays parked" }))
  return call("sign_offs/sign", { seen: statement, purpose: "Cadaver lab", waivers })
}

const stopped = Promise.race([once(browser, "exit"), once(browser, "close")]).catch(() => {})
const target = await Promise.race([command("Target.createTarget", { url: "about:blank" }), stopped])
if (!target?.targetId) {
  writeFileSync(SKIP_FILE, "Chromium didn't start.")
  process.exit(0)
}

sessionId = (await command("Target.attachToTarget", { ...target, flatten: true })).sessionId
while (!await fetch(`${URL}/healthz`).then(reply => reply.ok, () => false)) await sleep(50)
await visit("/", "form")
await call("account/sign_in", { email, password })
await call("robots/add", { robot: { name: "P1" } })
for (const name of ["Shoulder motor", "Elbow motor"]) {
  await call("positions/add", { position: { name, kind: "motor" } })
}

await swap([shoulder, "S-1"], [elbow, "E-1"])
await addTest("Brake", elbow)
await addTest("Reach", shoulder)
await addTest("Grip", elbow)
await addTest("Leakage", elbow)
await runTest(1, "pass", "Drift 2 mm")
await runTest(2, "pass", "")
await runTest(3, "fail", "")

// Each sign-off has one more waived test than the last.
const sheetCounts = []
for (let added = 0; added <= 8; added++) {
  if (added > 0) await addTest(`Soak ${added}`, elbow)
  await visit(`/sign-offs/${await signOff()}`, ".stated-parts")
  sheetCounts.push(await printAndCheck(`The sign-off with ${4 + added} tests`))
}

assert(sheetCounts[0] === 1 && sheetCounts[8] > 1, `They took ${sheetCounts} sheets.`)

// A lapsed sign-off has every heading.
await swap([elbow, "E-2"])
await slideAndCheck(1)

// Corrected notes come first, and may fill more than a sheet.
await correct(3, "Short by 9 mm")
for (const notes of ["W".repeat(4000), "Drift 0.2\n".repeat(400)]) {
  await correct(1, notes)
  await visit("/sign-offs/1", ".correction")
  assert(await printAndCheck("The corrected sign-off") > 2)
}

await correct(1, "Drift 0.2\n".repeat(60))
await slideAndCheck(1)

// These passes fill more than a sheet. If they all moved on with their heading, there'd be three.
for (let test = 13; test <= 20; test++) await addTest(`Soak ${test}`, elbow)
for (let test = 1; test <= 20; test++) await runTest(test, "pass", "")
const longest = await signOff()
await visit(`/sign-offs/${longest}`, ".stated-parts")
assert.equal(await printAndCheck("The sign-off with 20 passes"), 2)
await slideAndCheck(longest)

process.exit(0)
