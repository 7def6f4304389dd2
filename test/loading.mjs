#!/usr/bin/env node
// Types into screens that the built server has drawn, before the page's script has come. The page
// only keeps that typing if its own first draw matches the server's, and no scene draws on the
// server. One account both sets the trail and walks it.
import assert from "node:assert/strict"
import { spawn } from "node:child_process"
import { once } from "node:events"
import { writeFileSync } from "node:fs"
import { setTimeout as sleep } from "node:timers/promises"

const { PROGRAM, URL: site, SKIP_FILE, CHROME_PATH = "chromium" } = process.env
const account = { email: "ann@example.com", password: "a-password" }

// Waits until `look` gives what's expected, and fails with what it gives if that takes too long.
async function expectSoon(look, expected, what) {
  for (const end = Date.now() + 60_000; ; await sleep(50)) {
    try {
      return assert.deepEqual({ [what]: await look() }, { [what]: expected })
    } catch (failure) {
      if (Date.now() > end) throw failure
    }
  }
}

// ## The server

const server = spawn(PROGRAM, {
  env: { ...process.env, ADMIN_EMAIL: account.email, ADMIN_PASSWORD: account.password },
  stdio: "ignore",
})
process.on("exit", () => server.kill())
await expectSoon(async () => (await fetch(`${site}/healthz`)).ok, true, "the server is up")

let cookie = ""

async function call(name, args) {
  const reply = await fetch(`${site}/_calls/${name}`, {
    method: "POST",
    headers: { cookie, origin: site, "content-type": "application/json" },
    body: JSON.stringify(args),
  })
  cookie = reply.headers.get("set-cookie")?.split(";")[0] ?? cookie
  assert(reply.ok, `${name} was refused: ${await reply.clone().text()}`)
  return reply.json()
}

async function publish(id) {
  const { revision } = await call("setting/workbench", { id })
  await call("publishing/publish", { id, revision, message: "The bench has gone." })
}

async function startExample() {
  const id = await call("example/copy_to_draft", {})
  await publish(id)
  await call("seeking/start", { id })
  return id
}

async function repair(id) {
  await call("publishing/mark_gone", { id, plaque_id: "Lifeboat bench" })
  const text = { was: "A × 218 + B × 84 + 3", now: "A × 218 + 1011" }
  await call("formulas/set", { id, stop_id: "chapel", text })
  await publish(id)
}

async function numberForA(id) {
  const { notes } = (await call("seeking/outing", { id })).progress
  return notes.find(note => note.letter === "A")?.number
}

// ## The browser, by its DevTools protocol

const flags = ["--headless", "--remote-debugging-pipe", `--user-data-dir=${process.cwd()}/profile`]
if (process.getuid() === 0) flags.push("--no-sandbox") // It won't start as root otherwise.
const browser = spawn(CHROME_PATH, flags, { stdio: ["ignore", "ignore", "ignore", "pipe", "pipe"] })
await once(browser, "spawn").catch(() => {
  writeFileSync(SKIP_FILE, "Chromium wasn't found.")
  process.exit(0)
})
process.on("exit", () => browser.kill())
setTimeout(() => assert.fail("this has taken five minutes"), 300_000)

const awaited = new Map()
let unread = ""
browser.stdio[4].setEncoding("utf8").on("data", text => {
  const messages = (unread + text).split("\0")
  unread = messages.pop()
  for (const message of messages.map(it => JSON.parse(it))) awaited.get(message.id)?.(message)
})

async function send(method, params, sessionId) {
  const id = awaited.size + 1
  browser.stdio[3].write(`${JSON.stringify({ id, method, params, sessionId })}\0`)
  const { result, error } = await new Promise(resolve => awaited.set(id, resolve))
  assert(!error, `${method} failed: ${error?.message}`)
  return result
}

const newDevice = async () => (await send("Target.createBrowserContext")).browserContextId

// A signed-in tab that has nothing cached.
async function newTab(device) {
  const browserContextId = device ?? (await newDevice())
  const { targetId } = await send("Target.createTarget", { url: "about:blank", browserContextId })
  const { sessionId } = await send("Target.attachToTarget", { targetId, flatten: true })
  const tab = (method, params) => send(method, params, sessionId)
  const [name, value] = cookie.split("=")
  await tab("Network.enable")
  await tab("Network.setCacheDisabled", { cacheDisabled: true })
  await tab("Network.setCookie", { name, value, url: site })
  return Object.assign(tab, { close: () => send("Target.closeTarget", { targetId }) })
}

async function evaluate(tab, expression) {
  return (await tab("Runtime.evaluate", { expression, returnByValue: true })).result.value
}

// The document has this comment until the page's script takes over.
const isLoading = tab => evaluate(tab, `document.body.innerHTML.includes("<!--first-draw-->")`)

// Types each text into its field as soon as that shows, lets the page load, and looks at them again.
// `meanwhile` runs between the typing and the script.
async function typeWhileLoading(tab, address, entries, what, meanwhile) {
  const fields = Object.keys(entries).map(selector => `document.querySelector('${selector}')`)
  const texts = Object.values(entries)
  await tab("Fetch.enable", { patterns: [{ urlPattern: "*.js" }] }) // This holds the scripts back.
  await tab("Page.navigate", { url: site + address })
  for (const [i, field] of fields.entries()) {
    const isShown = () => evaluate(tab, `${field}?.checkVisibility({ visibilityProperty: true })`)
    await expectSoon(isShown, true, `${what}: ${field} shows`)
    await evaluate(tab, `${field}.focus(); ${field}.select()`)
    await tab("Input.insertText", { text: texts[i] })
  }

  assert(await isLoading(tab), `${what}: the script came before the typing`)
  await meanwhile?.()
  await tab("Fetch.disable")
  await expectSoon(() => isLoading(tab), false, `${what}: it's still loading`)
  await sleep(500)
  const shown = {
    texts: await evaluate(tab, `[${fields}].map(field => field.value)`),
    notice: await evaluate(tab, `document.querySelector("#notices")?.innerText ?? ""`),
  }
  assert.deepEqual({ [what]: shown }, { [what]: { texts, notice: "" } })
}

// ## The tests

await call("account/sign_in", account)
const [fieldA, result] = ['[aria-label="Your number for A"]', ".unlock input"]

{
  const [id, tab] = [await startExample(), await newTab()]
  await repair(id)
  const line = { latency: 400, downloadThroughput: 12_500, uploadThroughput: 12_500 } // 100 kbit/s
  await tab("Network.emulateNetworkConditions", { offline: false, ...line })
  const entries = { [fieldA]: "1887", [result]: "412377" }
  await typeWhileLoading(tab, `/trails/${id}`, entries, "a repair, on a slow line")
  await expectSoon(() => numberForA(id), 1887, "the saved note")
}

async function changeB(id) {
  const { name, clues } = (await call("setting/workbench", { id })).course.stops[0].plaques[1]
  const details = (question, answer) => ({ name, clues: [{ id: "B", question, answer }] })
  const change = { was: details(clues[0].question, 12), now: details("How many?", 13) }
  await call("plaques/change", { id, plaque_id: name, details: change })
  await repair(id)
}

{
  const [id, tab] = [await startExample(), await newTab()]
  const entries = { '[aria-label="Your number for B"]': "12", [result]: "1" }
  await typeWhileLoading(tab, `/trails/${id}`, entries, "a new answer", () => changeB(id))
  const notes = async () => (await call("seeking/outing", { id })).progress.notes
  await expectSoon(async () => (await notes()).map(it => it.is_stale), [true], "the warning")
}

// The device has a note from an outage, which the server knows nothing of as it draws.
{
  const [id, device] = [await startExample(), await newDevice()]
  const tab = await newTab(device)
  await tab("Network.setBlockedURLs", { urls: ["*/_calls/notebook/*"] })
  await typeWhileLoading(tab, `/trails/${id}`, { [fieldA]: "1887", [result]: "" }, "in an outage")
  await tab.close()
  assert.equal(await numberForA(id), undefined)
  const entries = { '[aria-label="Your number for B"]': "12", [result]: "2" }
  await typeWhileLoading(await newTab(device), `/trails/${id}`, entries, "after an outage")
  await expectSoon(() => numberForA(id), 1887, "the note from the outage")
}

// One trail goes through all that a seeker's screen can show, and each stage has a new note for A.
const id = await startExample()
const unlock = (reached, number) => call("seeking/try_number", { id, reached, number })

async function showSums() {
  const was = (await call("setting/workbench", { id })).cover
  await call("setting/change_cover", { id, cover: { was, now: { ...was, shows_digit_sums: true } } })
}

async function noteB() {
  const { route, stamps } = (await call("seeking/outing", { id })).progress
  const { question } = route.stops[0].plaques[1].clues[0]
  const typed = { at: new Date().toISOString(), question, stamp: stamps.B }
  await call("notebook/write", { id, letter: "B", number: 12, typed })
}

const stages = {
  "the start": () => {},
  "digit sums": showSums,
  "a report": () => call("reports/send", { id, plaque_id: "Fog bell" }),
  "a repair and a changed clue": () => noteB().then(() => changeB(id)),
  "a second stop": () => unlock(1, "412377"),
  "a third stop": () => unlock(2, "410381"),
  "a changed route and a wait": () => call("publishing/close_stop", { id, stop_id: "customs" }),
}

let number = 1800
for (const [what, reach] of Object.entries(stages)) {
  await reach()
  const entries = { [fieldA]: `${++number}`, [result]: "1" }
  await typeWhileLoading(await newTab(), `/trails/${id}`, entries, what)
  await expectSoon(() => numberForA(id), number, `${what}: the saved note`)
}

await typeWhileLoading(await newTab(), "/", { "[type=search]": "Salt" }, "the list of trails")
const cover = `/set/${id}?tab=cover`
await typeWhileLoading(await newTab(), cover, { textarea: "An hour." }, "the cover, with a report")

process.exit(0)
