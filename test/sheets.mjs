#!/usr/bin/env node
// Prints sign-offs on A4 with Chromium, and fails if a sheet ends with a heading. A scene can't do
// this, since its tab isn't split into sheets. It's skipped if Chromium doesn't start.
import assert from "node:assert/strict"
import {
  addTest, call, command, correct, elbow, evaluate, runTest, shoulder, signOff, swap, visit,
} from "./support/lab.mjs"

// ## Reading what's printed

// A tagged PDF has a tree of the page's elements. This gives each piece of text in it, in reading
// order, with its sheet and any heading that it's in, such as "H2".
function piecesOf(pdf) {
  const objects = new Map([...pdf.matchAll(/^(\d+) 0 obj\n(.*?)endobj/gms)].map(it => it.slice(1)))
  const walk = (object, heading) => {
    heading ??= object.match(/\/S \/(H\d)/)?.[1]
    const children = object.match(/\/K (\[.*?\]|\d+( 0 R)?|<<.*?>>)/s)?.[1] ?? ""
    return [...children.matchAll(/<<.*?>>|(\d+)( 0 R)?/gs)].flatMap(([child, id, isElement]) => {
      if (isElement) return walk(objects.get(id), heading)
      if (child.includes("/OBJR")) return []
      return [{ sheet: (id ? object : child).match(/\/Pg (\d+)/)[1], heading }]
    })
  }

  return walk(objects.get(pdf.match(/\/StructTreeRoot (\d+)/)[1]))
}

// Returns how many sheets it took.
async function printAndCheck(name, { isPushedDown = false } = {}) {
  const a4 = { paperWidth: 8.27, paperHeight: 11.69, generateTaggedPDF: true }
  const pieces = piecesOf(atob((await command("Page.printToPDF", a4)).data))
  assert(pieces.some(it => it.heading), `${name} has no headings`)
  const lastOnEachSheet = new Map(pieces.map(it => [it.sheet, it]))
  assert([...lastOnEachSheet.values()].every(it => !it.heading), `${name} strands a heading`)
  const firstSection = pieces.find(it => it.heading === "H2")
  assert(isPushedDown || firstSection.sheet === pieces[0].sheet, `${name} wastes its first sheet`)
  return lastOnEachSheet.size
}

// Pushes all that follows the status down a little at a time, to bring each heading to a foot.
async function slideAndCheck(id) {
  await visit(`/sign-offs/${id}`, ".stated-parts")
  await evaluate(`gap = document.createElement("div")`)
  await evaluate(`document.querySelector(".sign-off-status").after(gap)`)
  for (let pixels = 0; pixels < 1000; pixels += 15) {
    await evaluate(`gap.style.height = "${pixels}px"`)
    await printAndCheck(`Sign-off ${id}, pushed down ${pixels} pixels,`, { isPushedDown: true })
  }
}

// ## The lab

await call("robots/add", { robot: { name: "P1" } })
for (const name of ["Shoulder motor", "Elbow motor"]) {
  await call("positions/add", { position: { name, kind: "motor" } })
}

await swap([shoulder, "S-1"], [elbow, "E-1"])
await addTest("Brake", elbow)
await addTest("Reach", shoulder)
await addTest("Grip", elbow)
await addTest("Leakage", elbow)
await runTest(1, "pass", "Drift 2 mm")
await runTest(2, "pass", "")
await runTest(3, "fail", "")

// Each sign-off has one more waived test than the last.
const sheetCounts = []
for (let added = 0; added <= 8; added++) {
  if (added > 0) await addTest(`Soak ${added}`, elbow)
  await visit(`/sign-offs/${await signOff()}`, ".stated-parts")
  sheetCounts.push(await printAndCheck(`The sign-off with ${4 + added} tests`))
}

assert(sheetCounts[0] === 1 && sheetCounts[8] > 1, `They took ${sheetCounts} sheets.`)

// A lapsed sign-off has every heading.
await swap([elbow, "E-2"])
await slideAndCheck(1)

// Corrected notes come first, and may fill more than a sheet.
await correct(3, "Short by 9 mm")
for (const notes of ["W".repeat(4000), "Drift 0.2\n".repeat(400)]) {
  await correct(1, notes)
  await visit("/sign-offs/1", ".correction")
  assert(await printAndCheck("The corrected sign-off") > 2)
}

await correct(1, "Drift 0.2\n".repeat(60))
await slideAndCheck(1)

// These passes fill more than a sheet. If they all moved on with their heading, there'd be three.
for (let test = 13; test <= 20; test++) await addTest(`Soak ${test}`, elbow)
for (let test = 1; test <= 20; test++) await runTest(test, "pass", "")
const longest = await signOff()
await visit(`/sign-offs/${longest}`, ".stated-parts")
assert.equal(await printAndCheck("The sign-off with 20 passes"), 2)
await slideAndCheck(longest)

process.exit(0)
