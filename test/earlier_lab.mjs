#!/usr/bin/env node
// Opens a lab that an earlier release saved, with just U+200E as each purpose, waiver and reason.
// A scene can't make one, since the store's rules now refuse that.
//
// In it, Kim passed Brake in run 1, withdrew a pass of Reach and then failed it. She signed P1 off
// twice, revoked the second, corrected run 1, and was renamed Kim Sato.
import assert from "node:assert/strict"
import { execFileSync } from "node:child_process"
import { mkdirSync } from "node:fs"

mkdirSync("data", { mode: 0o700 })
execFileSync("tar", ["-xzf", `${import.meta.dirname}/support/earlier_lab.tgz`, "-C", "data"])
const { call, correct, evaluate, visit } = await import("./support/lab.mjs")

const mark = "\u200e"
const texts = selector =>
  evaluate(`[...document.querySelectorAll("${selector}")].map(it => it.textContent.trim())`)

const [{ cells, is_signed_off }] = (await call("board/overview")).columns
assert.deepEqual(cells.map(it => [it.standing, it.latest.id]), [["stands", 1], ["failed", 3]])
assert(is_signed_off)
assert.equal((await call("swap_log/one", { id: 1 })).reason, mark)

await visit("/runs/2", ".events")
assert.deepEqual(await texts(".events li:last-child :is(strong, p)"), ["Withdrawn", mark])

await visit("/sign-offs/2", ".ending")
assert.deepEqual(await texts(".ending"), [`It lapsed when it was revoked: ${mark}`])

await visit("/sign-offs/1", ".since")
assert.deepEqual(await texts(".as-of .badge"), ["Current"])
assert.deepEqual(
  (await texts(".signed dd")).slice(0, 4),
  ["P1", mark, "1 passed, 1 waived (1 of them failed)", "Kim"],
)
assert.deepEqual(
  await texts(".signed :is(.notes, .corrected, .waiver, .serial)"),
  ["Drift 2 mm", "Short by 9 mm", `Waiver: ${mark}`, "S-1", "E-1"],
)
assert.deepEqual(await texts(".since li:first-child, .correction :is(p, small:first-child)"), [
  "The signer is now called Kim Sato",
  "Brake, notes corrected in run 1",
  "Drift 20 mm",
  `Reason: ${mark}`,
])

await correct(1, "Drift 21 mm")
await call("sign_offs/revoke", { id: 1, reason: "Trial canceled" })
await visit("/sign-offs/1", ".ending")
assert.deepEqual(await texts(".as-of .badge, .correction .written"), ["Lapsed", "Drift 21 mm"])

process.exit(0)
