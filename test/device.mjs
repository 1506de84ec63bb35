#!/usr/bin/env node
// An employee and an adviser use the built server in Chromium, sign out and quit. Nothing that they
// typed or chose may then be in their browser's profile folder, which a scene doesn't have.
import assert from "node:assert/strict";
import { spawn, spawnSync } from "node:child_process";
import { randomUUID } from "node:crypto";
import { once } from "node:events";
import fs from "node:fs";
import os from "node:os";
import path from "node:path";
import { setTimeout as sleep } from "node:timers/promises";

const { env } = process;
const password = "a-password";
const chromium = [env.CHROME, env.CHROME_PATH, "chromium", "chromium-browser", "google-chrome"]
  .find(command => command && spawnSync(command, ["--version"]).status === 0);
if (!chromium) {
  fs.writeFileSync(env.SKIP_FILE, "Chromium wasn't found");
  process.exit(0);
}

const folder = fs.mkdtempSync(path.join(os.tmpdir(), "device-"));
const children = [];
process.on("exit", () => {
  for (const child of children) child.kill("SIGKILL");
  fs.rmSync(folder, { recursive: true, force: true, maxRetries: 5 });
});

async function until(what, find) {
  for (const deadline = Date.now() + 60_000; Date.now() < deadline; await sleep(100)) {
    const found = await find();
    if (found) return found;
  }

  throw new Error(`gave up waiting for ${what}`);
}

// ## The server

let log = "";
const server = spawn(env.PROGRAM, {
  env: { ...env, DATA: `${folder}/data`, SMTP: "log", ADMIN_EMAIL: "admin@example.com", ADMIN_PASSWORD: password },
});
children.push(server);
for (const stream of [server.stdout, server.stderr]) stream.on("data", text => (log += text));

async function call(cookie, name, body) {
  const headers = { cookie, "content-type": "application/json", "idempotency-key": randomUUID() };
  const reply = await fetch(`${env.URL}/_calls/${name}`, { method: "POST", headers, body: JSON.stringify(body) });
  assert(reply.ok, `${name}: ${await reply.text()}`);
  return reply;
}

async function signIn(name) {
  const reply = await call("", "account/sign_in", { email: `${name}@example.com`, password });
  return reply.headers.getSetCookie().map(cookie => cookie.split(";")[0]).join("; ");
}

async function invite(admin, name, role) {
  await call(admin, "people/invite", { name, email: `${name}@example.com`, role });
  const link = new RegExp(`to "${name}@example.com"[^#]*#(\\w+)`);
  const [, code] = await until(`${name}'s invitation`, () => log.match(link));
  await call("", "reset/set_password", { code, password });
}

// ## A browser

async function openBrowser(name) {
  const profile = `${folder}/${name}`;
  const flags = ["--headless", "--remote-debugging-pipe", "--disable-background-networking", `--user-data-dir=${profile}`];
  if (env.STET_NO_BROWSER_SANDBOX) flags.push("--no-sandbox");
  const child = spawn(chromium, [...flags, "about:blank"], { stdio: ["ignore", "ignore", "ignore", "pipe", "pipe"] });
  children.push(child);

  const waiting = [];
  let unread = "", sessionId;
  child.stdio[4].setEncoding("utf8").on("data", text => {
    const messages = (unread + text).split("\0");
    unread = messages.pop();
    for (const message of messages.map(it => JSON.parse(it))) {
      // The page asks before it's left with unsent words.
      if (message.method === "Page.javascriptDialogOpening") send("Page.handleJavaScriptDialog", { accept: true });
      waiting[message.id]?.(message.result);
    }
  });

  const send = (method, params) => new Promise(resolve => {
    child.stdio[3].write(JSON.stringify({ id: waiting.push(resolve) - 1, method, params, sessionId }) + "\0");
  });

  const { targetId } = await until("a tab", async () =>
    (await send("Target.getTargets")).targetInfos.find(it => it.type === "page"));
  ({ sessionId } = await send("Target.attachToTarget", { targetId, flatten: true }));
  await send("Page.enable");

  const run = async expression => (await send("Runtime.evaluate", { expression, returnByValue: true }))?.result.value;

  // #first-draw is there until the page's script has taken over, which may drop what's been typed.
  const focus = label => until(label, () => run(`{
    const isReady = document.readyState === "complete" && !document.getElementById("first-draw");
    const control = [...document.querySelectorAll("a, button, input, select, textarea")].find(it =>
      it.checkVisibility() &&
      (it.ariaLabel ?? it.labels?.[0]?.firstChild.textContent ?? it.textContent).trim() === ${JSON.stringify(label)});
    control?.focus();
    isReady && control === document.activeElement;
  }`));

  async function press(key) {
    await send("Input.dispatchKeyEvent", { type: "keyDown", key: key === "\r" ? "Enter" : key, text: key });
    await send("Input.dispatchKeyEvent", { type: "keyUp" });
  }

  const tab = {
    see: text => until(text, () => run(`document.body.innerText.includes(${JSON.stringify(text)})`)),

    // The page drops a press that comes within half a second of a save.
    async click(label) {
      await sleep(600);
      await focus(label);
      await press("\r");
    },

    // Typing in a select picks its option. Chromium saves a form's fields a few seconds later.
    async fill(fields, pause = 7000) {
      for (const [label, text] of Object.entries(fields)) {
        await focus(label);
        await run("document.activeElement.select?.()");
        for (const key of text) await press(key);
      }

      await sleep(pause);
    },

    // Returns the contents of each file that's left.
    async signOutAndQuit() {
      await tab.click("Your account");
      await tab.click("Sign out");
      await tab.see("Welcome");
      send("Browser.close");
      await once(child, "exit");
      return fs.readdirSync(profile, { recursive: true, withFileTypes: true })
        .filter(entry => entry.isFile())
        .map(entry => path.join(entry.parentPath, entry.name))
        .map(file => ({ name: path.relative(folder, file), bytes: fs.readFileSync(file) }));
    },
  };

  await send("Page.navigate", { url: env.URL });
  await tab.fill({ Email: `${name}@example.com`, Password: password }, 0);
  await tab.click("Sign in");
  return tab;
}

function findAll(files, texts) {
  return texts.flatMap(text => files
    .filter(file => ["utf8", "utf16le"].some(encoding => file.bytes.includes(Buffer.from(text, encoding))))
    .map(file => `“${text}” is in ${file.name}`));
}

// ## The scene

await until("the server", () => log.includes("ready"));
const admin = await signIn("admin");
for (const name of ["Sales", "Finance"]) await call(admin, "organization/add", { list: "departments", name });
await call(admin, "organization/add", { list: "sites", name: "Leeds" });
await invite(admin, "pat", "adviser");
for (const name of ["ann", "al", "amy", "abe", "ada"]) {
  await invite(admin, name, "employee");
  const answers = { department: "Sales", site: "Leeds", start_month: 1, start_year: 2020 };
  await call(await signIn(name), "profile/save", { change: { was: null, now: answers } });
}

const [ann, pat] = await Promise.all(["ann", "pat"].map(openBrowser));
await ann.click("Ask a question");
await ann.fill({ Topic: "Conduct", Subject: "Shouted at", "Your question": "My manager bullies me" });
await ann.click("Send without my name");

async function goOnAsking() {
  await ann.fill({ "Add a message": "It began after my diagnosis" });
  await ann.click("Send");
  await ann.see("It began after my diagnosis");
  await ann.click("Profile");
  await ann.fill({ Department: "Finance" });
  await ann.click("Save");
  await ann.see("Your profile has been saved.");
  await ann.click("Ask a question");
  await ann.fill({ "Your question": "Never sent at all" });
  return ann.signOutAndQuit();
}

async function answer() {
  await pat.click("Shouted at");
  await pat.fill({ "Your reply": "Keep a diary of it", "New note": "Third complaint this year" });
  await pat.click("Send");
  await pat.see("Keep a diary of it");
  await pat.click("Add note");
  await pat.see("Third complaint this year");
  await pat.click("Ask for their site");
  await pat.fill({ "Why would it help?": "Each site has a mediator" });
  await pat.click("Send request");
  await pat.see("Requested");
  await pat.click("Check their department");
  await pat.fill({ "Is their department one of these?": "Finance", "Why would it help?": "They report elsewhere" });
  await pat.click("Cancel");
  return pat.signOutAndQuit();
}

const files = (await Promise.all([goOnAsking(), answer()])).flat();

// Otherwise this would pass if Chromium stopped saving its tabs.
assert(findAll(files.filter(file => file.name.includes("Sessions")), ["/questions/new"]).length > 0);
const left = findAll(files, [
  "Shouted at", "My manager bullies me", "It began after my diagnosis", "Never sent at all", "Sales", "Finance",
  "Leeds", "Keep a diary of it", "Third complaint this year", "Each site has a mediator", "They report elsewhere",
]);
for (const line of left) console.error(line);
process.exit(left.length === 0 ? 0 : 1);
