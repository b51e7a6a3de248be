// Opens the built site in Chromium, for the scripts that need what a page test can't see.
import { spawn } from "node:child_process";
import { once } from "node:events";
import { mkdtemp, readFile, rm } from "node:fs/promises";
import { createServer } from "node:http";
import { tmpdir } from "node:os";
import { extname, join } from "node:path";
import { setTimeout as sleep } from "node:timers/promises";

const contentTypes = { ".html": "text/html", ".js": "text/javascript", ".css": "text/css" };
const timeLimit = 240_000;

// Calls each of `visits` with a tab, in a browser that's killed afterward but keeps its storage for
// the next. The server and the browser stop when they end, or at the time limit.
export async function withTab(...visits) {
  const server = await serve(process.env.SITE);
  const profile = await mkdtemp(join(tmpdir(), "gravel-road-"));
  const address = `http://127.0.0.1:${server.address().port}/`;

  try {
    for (const visit of visits) await runBrowser(profile, address, visit);
  } finally {
    server.close();
    await rm(profile, { recursive: true, maxRetries: 5 });
  }
}

async function runBrowser(profile, address, visit) {
  const flags = ["--headless", "--remote-debugging-pipe", `--user-data-dir=${profile}`];
  if (process.env.STET_NO_BROWSER_SANDBOX === "1") flags.push("--no-sandbox");

  // It has a process group of its own, so that its helpers can be killed with it.
  const browser = spawn(process.env.CHROME_PATH ?? "chromium", flags, {
    stdio: ["ignore", "ignore", "ignore", "pipe", "pipe"],
    timeout: timeLimit,
    detached: true,
  });
  const closed = once(browser, "close");
  const send = connect(browser, closed);

  try {
    const { targetId } = await send("Target.createTarget", { url: "about:blank" });
    const { sessionId } = await send("Target.attachToTarget", { targetId, flatten: true });
    await visit(new Tab(address, (method, params) => send(method, params, sessionId)));
  } finally {
    if (browser.pid && browser.exitCode === null && browser.signalCode === null) {
      process.kill(-browser.pid, "SIGKILL");
    }

    await closed;
  }
}

async function serve(folder) {
  const server = createServer(async (request, response) => {
    const path = request.url === "/" ? "index.html" : request.url;
    const body = await readFile(join(folder, path)).catch(() => null);
    response.writeHead(body ? 200 : 404, { "content-type": contentTypes[extname(path)] ?? "" });
    response.end(body);
  });

  await once(server.listen(0, "127.0.0.1"), "listening");
  return server;
}

// Chromium's DevTools protocol is JSON on descriptors 3 and 4, with a zero after each message.
function connect(browser, closed) {
  const waiting = new Map();
  let lastId = 0;
  let unread = "";
  browser.stdio[4].setEncoding("utf8").on("data", (text) => {
    const messages = (unread + text).split("\0");
    unread = messages.pop();
    for (const message of messages.map((it) => JSON.parse(it))) waiting.get(message.id)?.(message);
  });

  return async (method, params, sessionId) => {
    const reply = new Promise((resolve) => waiting.set(++lastId, resolve));
    browser.stdio[3].write(`${JSON.stringify({ id: lastId, method, params, sessionId })}\0`);
    const { result, error } = await Promise.race([reply, closed]);
    if (!result) throw new Error(`${method}: ${error?.message ?? "Chromium has stopped"}`);
    return result;
  };
}

class Tab {
  constructor(address, send) {
    Object.assign(this, { address, send });
  }

  async resize(width, height) {
    const screen = { width, height, deviceScaleFactor: 1, mobile: false };
    await this.send("Emulation.setDeviceMetricsOverride", screen);
  }

  // Opens the page on a project, which it finds in plain storage until it has saved a change.
  async open(project) {
    const source = `localStorage["gravel-road"] = ${JSON.stringify(JSON.stringify(project))}`;
    await this.send("Page.enable");
    await this.send("Page.addScriptToEvaluateOnNewDocument", { source });
    const name = await this.load();
    if (name !== project.road.name) throw new Error("The page didn't read the road.");
  }

  // Opens the page on whatever this browser has saved, and returns the road's name.
  async load() {
    await this.send("Page.navigate", { url: this.address });
    const heading = () => this.run(() => document.querySelector("h1")?.textContent);
    while (!(await heading())) await sleep(50);
    return heading();
  }

  // Runs a function in the page, so it can use its arguments but nothing else from here.
  async run(code, ...args) {
    const { result, exceptionDetails } = await this.send("Runtime.evaluate", {
      expression: `(${code})(...${JSON.stringify(args)})`,
      awaitPromise: true,
      returnByValue: true,
    });

    if (exceptionDetails) throw new Error(result.description);
    return result.value;
  }
}
