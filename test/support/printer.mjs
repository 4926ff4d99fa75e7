// Opens the built site in Chromium, and prints it to PDF. A page test can apply the print styles,
// but only a real printout leaves out the backgrounds.
import { spawn } from "node:child_process";
import { once } from "node:events";
import { mkdtempSync, readFileSync, rmSync } from "node:fs";
import { createServer } from "node:http";
import { tmpdir } from "node:os";
import { extname, join } from "node:path";
import { setTimeout as sleep } from "node:timers/promises";
import { inflateSync } from "node:zlib";

const types = { ".html": "text/html", ".js": "text/javascript", ".css": "text/css" };

function serve(request, response) {
  const file = join(process.env.SITE, request.url === "/" ? "index.html" : request.url);
  try {
    response.setHeader("content-type", types[extname(file)] ?? "text/plain");
    response.end(readFileSync(file));
  } catch {
    response.writeHead(404).end();
  }
}

// Returns a function that sends a command of the DevTools protocol, and gives its result.
function connect(browser) {
  const waiting = [];
  let unread = "";
  browser.stdio[4].setEncoding("utf8").on("data", (chunk) => {
    const messages = (unread + chunk).split("\0");
    unread = messages.pop();
    for (const message of messages.map((text) => JSON.parse(text))) waiting[message.id]?.(message);
  });

  return async (method, params = {}, sessionId) => {
    const reply = await new Promise((resolve) => {
      const id = waiting.push(resolve) - 1;
      browser.stdio[3].write(JSON.stringify({ id, method, params, sessionId }) + "\0");
    });
    if (reply.error) throw new Error(`${method}: ${reply.error.message}`);
    return reply.result;
  };
}

const hex = (shares) =>
  "#" + Buffer.from(shares.map((share) => Math.round(share * 255))).toString("hex");

// The color of each shape that a PDF fills, such as "#23733d". Text isn't among them.
function fills(pdf) {
  const colors = [];
  const streams = /\/FlateDecode\s+\/Length \d+>> stream\n(.*?)\nendstream/gs;
  for (const [, packed] of pdf.toString("latin1").matchAll(streams)) {
    const saved = [];
    let color = "#000000";
    for (const line of inflateSync(Buffer.from(packed, "latin1")).toString("latin1").split("\n")) {
      if (line.endsWith(" rg")) color = hex(line.split(" ").slice(-4, -1));
      if (line === "q") saved.push(color);
      if (line === "Q") color = saved.pop();
      if (line === "f" || line === "f*") colors.push(color);
    }
  }

  return colors;
}

export async function withPrinter(check) {
  const server = createServer(serve).listen(0, "127.0.0.1");
  await once(server, "listening");
  const profile = mkdtempSync(join(tmpdir(), "printer-"));
  const flags = ["--headless", "--remote-debugging-pipe", `--user-data-dir=${profile}`];
  if (process.getuid() === 0) flags.push("--no-sandbox");  // Chromium has none for root.
  const browser = spawn(process.env.CHROME_PATH || process.env.CHROME || "chromium", flags, {
    stdio: ["ignore", "ignore", "ignore", "pipe", "pipe"],
  });
  const deadline = setTimeout(() => {
    console.error("Printing took more than five minutes.");
    browser.kill();
    process.exit(1);
  }, 300_000);

  const command = connect(browser);
  try {
    const { targetId } = await command("Target.createTarget", { url: "about:blank" });
    const { sessionId } = await command("Target.attachToTarget", { targetId, flatten: true });
    const send = (method, params) => command(method, params, sessionId);
    const run = async (expression) => {
      const { result, exceptionDetails } = await send("Runtime.evaluate", { expression });
      if (exceptionDetails) throw new Error(`${expression}: ${result.description}`);
      return result.value;
    };

    await check({
      async open(scheme) {
        const features = [
          { name: "prefers-color-scheme", value: scheme },
          { name: "prefers-reduced-motion", value: "reduce" },
        ];
        await send("Emulation.setEmulatedMedia", { features });
        await send("Page.navigate", { url: `http://127.0.0.1:${server.address().port}/` });
        while (await run(`document.querySelector(".year-mark") === null`)) await sleep(50);
      },
      click: (selector) => run(`document.querySelector(${JSON.stringify(selector)}).click()`),
      // Prints just what the selector matches, each in its usual place, and returns the fills.
      async print(selector, settings = {}) {
        const css = `* { visibility: hidden } ${selector} { visibility: visible }`;
        await run(`document.adoptedStyleSheets = [new CSSStyleSheet()]`);
        await run(`document.adoptedStyleSheets[0].replaceSync(${JSON.stringify(css)})`);
        return fills(Buffer.from((await send("Page.printToPDF", settings)).data, "base64"));
      },
    });
  } finally {
    command("Browser.close");
    await once(browser, "close");
    clearTimeout(deadline);
    server.close();
    rmSync(profile, { recursive: true, force: true, maxRetries: 5 });
  }
}
