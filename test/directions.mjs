#!/usr/bin/env node
// A browser lets a name that's written from right to left carry off the figures next to it. The text
// still reads back in order, so this measures where Chromium draws each character.
import assert from "node:assert/strict"
import {
  addTest, call, command, elbow, evaluate, runTest, signOff, swap, visit,
} from "./support/lab.mjs"

// In British English, a date begins with a figure.
const userAgent = await evaluate("navigator.userAgent")
await command("Emulation.setUserAgentOverride", { userAgent, acceptLanguage: "en-GB" })
await command("Emulation.setLocaleOverride", { locale: "en-GB" })

// The fewer lines that wrap, the more there is to compare.
const size = { width: 1920, height: 1080, deviceScaleFactor: 1, mobile: false }
await command("Emulation.setDeviceMetricsOverride", size)

// ## Measuring

// This runs in the page. It gives each paragraph in which a character is drawn to the left of an
// earlier one on its line, unless both are in one name.
function disordered(names) {
  const paragraphs = new Map()
  const nodes = document.createTreeWalker(document.body, NodeFilter.SHOW_TEXT)
  for (let node; node = nodes.nextNode();) {
    let block = node.parentElement
    if (block.closest(".avatar")) continue // Initials are a name of their own.
    while (/^(inline|contents)/.test(getComputedStyle(block).display)) block = block.parentElement
    if (!paragraphs.has(block)) paragraphs.set(block, [])
    for (const [at, letter] of node.data.split("").entries()) {
      const range = new Range()
      range.setStart(node, at)
      range.setEnd(node, at + 1)
      paragraphs.get(block).push({ letter, box: range.getBoundingClientRect() })
    }
  }

  return [...paragraphs.values()].flatMap(characters => {
    const text = characters.map(it => it.letter).join("")
    for (const name of names) {
      for (let at = -1; (at = text.indexOf(name, at + 1)) >= 0;) {
        for (const character of characters.slice(at, at + name.length)) character.nameAt = at
      }
    }

    const drawn = characters.filter(it => it.box.width > 0 && /[^\s\p{C}]/u.test(it.letter))
    const isBehind = (it, earlier) =>
      Math.abs(it.box.bottom - earlier.box.bottom) < it.box.height / 2
      && it.box.left < earlier.box.left
      && (it.nameAt === undefined || it.nameAt !== earlier.nameAt)
    return drawn.some((it, i) => drawn.slice(0, i).some(other => isBehind(it, other))) ? [text] : []
  })
}

const names = [], faults = []

async function measure(place) {
  const found = await evaluate(`(${disordered})(${JSON.stringify(names)})`)
  faults.push(...found.map(text => `${place}: ${text}`))
}

async function check(path) {
  await visit(path, "main h1")
  await measure(path)
}

// ## The lab

async function renameLead(name) {
  const [lead] = await call("people/list")
  await call("people/rename", { id: lead.id, name: { was: lead.name, now: name } })
  names.push(name)
}

await call("robots/add", { robot: { name: "P1" } })
for (const name of ["Shoulder motor", "Elbow motor"]) {
  await call("positions/add", { position: { name, kind: "motor" } })
}

await swap([elbow, "E-1"])
await addTest("Brake", elbow)
await runTest(1, "pass", "Drift 2 mm")
for (const name of ["דנה כהן", "ليلى حسن"]) {
  await renameLead(name)
  for (const path of [`/sign-offs/${await signOff()}`, "/", "/runs/1", "/swaps"]) {
    await check(path)
    assert.match(await evaluate("document.body.textContent"), RegExp(`${name} · \\d+ \\w+ \\d{4}`))
  }
}

assert.deepEqual(faults, [])
process.exit(0)
