#!/usr/bin/env node
// A browser lets a name that's written from right to left carry off the figures next to it. The
// text still reads back in order, so this measures where Chromium draws each character.
import assert from "node:assert/strict"
import {
  addTest, call, command, correct, elbow, evaluate, runTest, signOff, swap, visit, waitFor,
  waitUntil,
} from "./support/lab.mjs"

// In British English, a date begins with a figure.
const userAgent = await evaluate("navigator.userAgent")
await command("Emulation.setUserAgentOverride", { userAgent, acceptLanguage: "en-GB" })
await command("Emulation.setLocaleOverride", { locale: "en-GB" })

// So does “10 minutes ago”.
const source = "{ const now = Date.now; Date.now = () => now() + 600_000 }"
await command("Page.enable")
await command("Page.addScriptToEvaluateOnNewDocument", { source })

// The fewer lines that wrap, the more there is to compare.
const size = { width: 1920, height: 1080, deviceScaleFactor: 1, mobile: false }
await command("Emulation.setDeviceMetricsOverride", size)

// ## Measuring

// This runs in the page. It gives each paragraph in which a character is drawn to the left of an
// earlier one on its line, unless both are in one name.
function disordered(names) {
  const asInATitle = text => text.replace(/[\s\p{Cc}]/gu, " ")
  const paragraphs = new Map()
  const nodes = document.createTreeWalker(document.body, NodeFilter.SHOW_TEXT)
  for (let node; node = nodes.nextNode();) {
    let block = node.parentElement
    if (block.closest(".avatar")) continue // Initials are a name of their own.
    while (/^(inline|contents)/.test(getComputedStyle(block).display)) block = block.parentElement
    if (!paragraphs.has(block)) paragraphs.set(block, [])
    for (const [at, letter] of node.data.split("").entries()) {
      const range = new Range()
      range.setStart(node, at)
      range.setEnd(node, at + 1)
      paragraphs.get(block).push({ letter, box: range.getBoundingClientRect() })
    }
  }

  return [...paragraphs.values()].flatMap(characters => {
    const text = asInATitle(characters.map(it => it.letter).join(""))
    for (const name of names.map(asInATitle)) {
      for (let at = -1; (at = text.indexOf(name, at + 1)) >= 0;) {
        for (const character of characters.slice(at, at + name.length)) character.nameAt = at
      }
    }

    const drawn = characters.filter(it => it.box.width > 0 && /[^\s\p{C}]/u.test(it.letter))
    const isBehind = (it, earlier) =>
      Math.abs(it.box.bottom - earlier.box.bottom) < it.box.height / 2
      && it.box.left < earlier.box.left
      && (it.nameAt === undefined || it.nameAt !== earlier.nameAt)
    const isMoved = drawn.some((it, i) => drawn.slice(0, i).some(other => isBehind(it, other)))
    return isMoved ? [text] : []
  })
}

const names = [], faults = []

async function measure(place) {
  const found = await evaluate(`(${disordered})(${JSON.stringify(names)})`)
  faults.push(...found.map(text => `${place}: ${text}`))
}

// A browser draws a tab's title in the direction of its first letter.
const drawTitle = `document.body.append(
  Object.assign(document.createElement("p"), { dir: "auto", textContent: document.title }),
)`

async function check(path, selector = "main h1") {
  await visit(path, selector)
  await evaluate(drawTitle)
  await measure(path)
}

// Clicks the last match that has those words, and measures once `selector` is there.
async function clickAndCheck(target, words, selector) {
  const matches = `[...document.querySelectorAll("${target}")]`
  const found = `${matches}.findLast(it => it.textContent.includes("${words}"))`
  await waitUntil(`${found} !== undefined`)
  await evaluate(`${found}.click()`)
  await waitFor(selector)
  await measure(selector)
}

// ## The lab

async function renameLead(name) {
  const [lead] = await call("people/list")
  await call("people/rename", { id: lead.id, name: { was: lead.name, now: name } })
  names.push(name)
}

await call("robots/add", { robot: { name: "P1" } })
for (const name of ["Shoulder motor", "Elbow motor"]) {
  await call("positions/add", { position: { name, kind: "motor" } })
}

await swap([elbow, "E-1"])
await addTest("Brake", elbow)
await runTest(1, "pass", "Drift 2 mm")
for (const name of ["דנה כהן", "ليلى حسن"]) {
  await renameLead(name)
  for (const path of [`/sign-offs/${await signOff()}`, "/", "/runs/1", "/swaps"]) {
    await check(path)
    assert.match(await evaluate("document.body.textContent"), RegExp(`${name} · \\d+ \\w+ \\d{4}`))
  }
}

// ## Every screen

// Each makes a name from a Hebrew word and a number. All are allowed.
const spellings = [
  word => `${word} כהן`,
  word => `${word} ليلى ٣`,
  (word, number) => `${number} (${word} 2`,
  (_, number) => `Mk ${number}\u200f`,

  // Each of these ends a paragraph, and with it any isolation that the paragraph had.
  word => `${word}\u2029א\u0085ב\u001cג`,
]

function newName(spell) {
  const word = [...`${names.length + 100}`].map(digit => "אבגדהוזחטי"[digit]).join("")
  names.push(spell(word, names.length + 100))
  return names.at(-1)
}

async function add(list, args) {
  await call(`${list}/add`, args)
  return (await call(`${list}/list`)).length
}

async function editTest(id, changes, earlier_passes) {
  const was = (await call("bench_tests/one", { id })).details, now = { ...was, ...changes }
  const confirmed = await call("test_edits/preview", { id, details: now, earlier_passes })
  await call("test_edits/save", { id, change: { was, now }, earlier_passes, confirmed })
}

// Everything has a name of that spelling, in every kind of entry, reason and warning.
for (const [round, spell] of spellings.entries()) {
  const addRobot = () => add("robots", { robot: { name: newName(spell) } })
  const addPosition = () => add("positions", { position: { name: newName(spell), kind: "motor" } })
  const addTestOf = (...positions) =>
    add("bench_tests", { details: { name: newName(spell), positions } })
  const serial = number => `${round}-${number}`

  await renameLead(newName(spell))
  const [robot, lender] = [await addRobot(), await addRobot()]
  const [hip, knee, ankle] = [await addPosition(), await addPosition(), await addPosition()]
  const [walk, kick] = [await addTestOf(hip, knee, ankle), await addTestOf(knee)]
  const fitAll = (on, first) =>
    swap(...[hip, knee, ankle].map((position, i) => [position, serial(first + i), on]))
  const pass = (test, on = robot) => runTest(test, "pass", "2 mm", on)
  await fitAll(robot, 1)
  await fitAll(lender, 4)

  // Each sign-off is ended in another way.
  const signOffs = [], runs = []
  for (const end of [
    () => runTest(walk, "fail", "", robot),
    () => call("runs/withdraw", { id: runs.at(-1), reason: "2 rigs" }),
    () => editTest(kick, { procedure: "Twice" }, "must_be_repeated"),
    () => fitAll(robot, 1),
  ]) {
    runs.push(await pass(kick))
    signOffs.push(await signOff(robot))
    await correct(runs.at(-1), "20 mm")
    await end()
  }

  runs.push(await pass(walk), await call("runs/open", { robot, test: walk }))
  await fitAll(robot, 1)
  runs.push(await pass(kick))
  await editTest(kick, { positions: [hip, knee] })
  await swap([hip, null, robot])
  await editTest(kick, { positions: [knee] })
  await pass(walk, lender)
  await signOff(lender)
  await call("runs/open", { robot: lender, test: kick })
  await addTestOf(hip)
  await renameLead(newName(spell))

  // Add each new screen here.
  for (const path of [
    "/", "/swaps", "/runs", "/tests", "/parts", "/setup", "/people", "/account",
    `/swaps/${(await call("swap_log/list")).swaps[1].id}`, `/parts/${serial(2)}`,
    `/tests/${walk}`, `/tests/${kick}`, `/robots/${robot}`, `/robots/${lender}/sign-off`,
    ...runs.slice(-3).map(id => `/runs/${id}`), ...signOffs.map(id => `/sign-offs/${id}`),
  ]) await check(path)

  await command("Emulation.setEmulatedMedia", { media: "print" })
  await measure("A printed sign-off")
  await command("Emulation.setEmulatedMedia", { media: "" })

  // A trade, a slip and the parts to fit, and then refusals, one of which begins with a name.
  const plan = `/plan?robot=${robot}&steps=${robot}:${knee}:${serial(5)}`
  await check(`${plan}&steps=${robot}:${ankle}:${round}.4`, ".effects .alert.warning")
  await evaluate(`document.querySelector(".plan-rows li:last-child input").select()`)
  await command("Input.insertText", { text: `${round}-` })
  await waitFor("[role=option]")
  await measure("The parts to fit")
  await check(`${plan}&steps=${robot}:${hip}:`, ".alert.danger")
  await check(`/runs/${runs.at(-2)}`)
  await clickAndCheck("button", "Run it again", "#notices *")
  await check("/setup")
  await clickAndCheck(".positions li button", "", "dialog form")
  await clickAndCheck("dialog label", "Retired", "dialog :checked")
  await clickAndCheck("dialog button", "Save", ".form-error")

  // A filter has a count beside each name.
  await check("/parts")
  await clickAndCheck("button:not(th *)", "Where", "[type=checkbox]")
}

assert.deepEqual(faults, [])
process.exit(0)
