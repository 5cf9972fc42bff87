// Opens the built site in Chromium, for what a page test can't see: how long things really take,
// what a reset of the browser's graphics does, and a drag with the mouse's other button.
import { spawn } from "node:child_process";
import { once } from "node:events";
import { mkdtemp, readFile, rm } from "node:fs/promises";
import { createServer } from "node:http";
import { tmpdir } from "node:os";
import { join } from "node:path";

async function serve(site) {
  const server = createServer(async (request, response) => {
    const file = request.url === "/" ? "index.html" : request.url;
    const type = file.endsWith(".js") ? "text/javascript" : "text/html";
    const body = await readFile(join(site, file)).catch(() => null);
    response.writeHead(body ? 200 : 404, { "content-type": type }).end(body);
  });

  await once(server.listen(0, "127.0.0.1"), "listening");
  return server;
}

// Returns a function that sends one command of the DevTools protocol, and awaits its result.
function connect(browser) {
  const [commands, replies] = browser.stdio.slice(3);
  const waiting = [];
  let unread = "";
  replies.on("data", chunk => {
    const messages = (unread + chunk).split("\0");
    unread = messages.pop();
    for (const message of messages.map(text => JSON.parse(text))) waiting[message.id]?.(message);
  });

  return async (method, params, sessionId) => {
    commands.write(JSON.stringify({ id: waiting.length, method, params, sessionId }) + "\0");
    const { result, error } = await new Promise(resolve => waiting.push(resolve));
    if (error || result.exceptionDetails) throw new Error(JSON.stringify(error ?? result));
    return result;
  };
}

// Calls `use` with a fresh tab, in which the script `prelude` has run before the page's own.
export async function withTab(prelude, use, flags = []) {
  const server = await serve(process.env.SITE);
  const profile = await mkdtemp(join(tmpdir(), "titan-"));
  const browser = spawn(
    process.env.CHROME ?? process.env.CHROME_PATH ?? "chromium",
    ["--headless", "--no-sandbox", "--remote-debugging-pipe", `--user-data-dir=${profile}`, ...flags],
    { stdio: ["ignore", "ignore", "ignore", "pipe", "pipe"] },
  );

  try {
    const send = connect(browser);
    const { targetId } = await send("Target.createTarget", { url: "about:blank" });
    const { sessionId } = await send("Target.attachToTarget", { targetId, flatten: true });
    const ask = (method, params) => send(method, params, sessionId);
    await send("Browser.setDownloadBehavior", { behavior: "deny" });
    await ask("Page.enable");
    await ask("Page.addScriptToEvaluateOnNewDocument", { source: prelude });
    await ask("Emulation.setDeviceMetricsOverride", {
      width: 1280, height: 800, deviceScaleFactor: 1, mobile: false,
    });
    await ask("Page.navigate", { url: `http://127.0.0.1:${server.address().port}/` });
    await ask("Performance.enable", { timeDomain: "threadTicks" });
    await use({
      async run(expression) {
        const options = { expression, awaitPromise: true, returnByValue: true };
        return (await ask("Runtime.evaluate", options)).result.value;
      },

      async screenshot() {
        return (await ask("Page.captureScreenshot")).data;
      },

      mouse: event => ask("Input.dispatchMouseEvent", event),
      crashGraphics: () => send("Browser.crashGpuProcess"),

      // This is the processor's time, so it hardly matters what else the machine is doing.
      async busySeconds() {
        const { metrics } = await ask("Performance.getMetrics");
        return metrics.find(metric => metric.name === "ThreadTime").value;
      },
    });
  } finally {
    browser.kill();
    await once(browser, "close");
    server.close();
    await rm(profile, { recursive: true, maxRetries: 10 });
  }
}
