// Opens the built site in Chromium, for what a page test can't see or set.
import { spawn, spawnSync } from "node:child_process";
import { once } from "node:events";
import { mkdtempSync, readFileSync, rmSync, writeFileSync } from "node:fs";
import { createServer } from "node:http";
import { tmpdir } from "node:os";
import { extname, join } from "node:path";
import { setTimeout as sleep } from "node:timers/promises";

const types = { ".html": "text/html", ".js": "text/javascript", ".svg": "image/svg+xml" };

function serve(request, response) {
  const file = join(process.env.SITE, request.url === "/" ? "index.html" : request.url);
  response.writeHead(200, { "content-type": types[extname(file)] }).end(readFileSync(file));
}

function findChromium() {
  const { CHROME, CHROME_PATH, SKIP_FILE } = process.env;
  const names = [CHROME, CHROME_PATH, "chromium", "chromium-browser", "google-chrome"];
  const found = names.find((name) => name && spawnSync(name, ["--version"]).status === 0);
  if (found) return found;
  writeFileSync(SKIP_FILE, "Chromium wasn't found");
  process.exit(0);
}

// Returns a function that sends a DevTools command, and gives its answer.
function connect(browser) {
  const waiting = new Map();
  let sent = 0, unread = "";
  browser.stdio[4].setEncoding("utf8").on("data", (text) => {
    const messages = (unread + text).split("\0");
    unread = messages.pop();
    for (const message of messages.map((it) => JSON.parse(it))) waiting.get(message.id)?.(message);
  });

  return async (method, params, sessionId) => {
    browser.stdio[3].write(JSON.stringify({ id: ++sent, method, params, sessionId }) + "\0");
    const { result, error } = await Promise.race([
      new Promise((resolve) => waiting.set(sent, resolve)),
      sleep(60_000, { error: { message: "no answer" } }, { ref: false }),
    ]);
    if (error) throw new Error(`${method}: ${error.message}`);
    return result;
  };
}

class Tab {
  constructor(send) {
    this.send = send;
  }

  // Calls a function in the page.
  async run(code, ...values) {
    const { result, exceptionDetails } = await this.send("Runtime.evaluate", {
      expression: `(${code})(...${JSON.stringify(values)})`, awaitPromise: true, returnByValue: true,
    });
    if (exceptionDetails) throw new Error(exceptionDetails.exception.description);
    return result.value;
  }

  async waitFor(condition) {
    for (let tries = 0; !(await this.run(condition)); tries++) {
      if (tries === 1200) throw new Error(`never came true: ${condition}`);
      await sleep(50);
    }
  }

  // Presses the first button with this label, and waits for what that sets going.
  async press(label) {
    await this.run((label) => [...document.querySelectorAll("button")]
      .find((it) => (it.ariaLabel ?? it.textContent) === label).click(), label);
    await this.settle();
  }

  // No beat of a move is as long as the quiet that this waits for. The arrow never stops bobbing.
  settle() {
    return this.run(() => new Promise((resolve) => {
      let timer;
      const isMoving = (it) => it.effect.getTiming().iterations !== Infinity;
      const wait = () => {
        clearTimeout(timer);
        timer = setTimeout(() => document.getAnimations().some(isMoving) ? wait() : resolve(), 700);
      };
      new MutationObserver(wait).observe(document, { subtree: true, attributes: true });
      wait();
    }));
  }
}

// The test gets a function that opens a night, in a browser that has kept nothing.
export async function withChromium(test) {
  const program = findChromium();
  const server = createServer(serve).listen(0, "127.0.0.1");
  await once(server, "listening");
  const profile = mkdtempSync(join(tmpdir(), "fridge-"));
  const browser = spawn(program, [
    "--headless", "--no-sandbox", "--remote-debugging-pipe", "--window-size=1280,900",
    `--user-data-dir=${profile}`,
  ], { stdio: ["ignore", "ignore", "ignore", "pipe", "pipe"] });

  const send = connect(browser);
  async function openNight(night) {
    const context = await send("Target.createBrowserContext");
    const { targetId } = await send("Target.createTarget", {
      ...context, url: `http://127.0.0.1:${server.address().port}/#night-${night}`,
    });
    const { sessionId } = await send("Target.attachToTarget", { targetId, flatten: true });
    const tab = new Tab((method, params) => send(method, params, sessionId));
    await tab.waitFor(() => document.querySelector(".thing") !== null);
    await tab.settle();
    return tab;
  }

  try {
    await test(openNight);
  } finally {
    send("Browser.close");
    await once(browser, "exit");
    server.close();
    rmSync(profile, { recursive: true, force: true, maxRetries: 5 });
  }
}
