// Keeps the wall board up to date.
"use strict";

let isReading = false;
let hasNews = false;

// Only one read runs at a time, so a slow reply can never replace a later one.
async function refresh() {
  hasNews = true;
  if (isReading) return;
  isReading = true;
  while (hasNews) {
    hasNews = false;
    show(await readBoard().catch(() => null));
  }
  isReading = false;
}

async function readBoard() {
  const reply = await fetch(location.href, { signal: AbortSignal.timeout(10000) });
  if (!reply.ok) return null;
  return new DOMParser().parseFromString(await reply.text(), "text/html").querySelector("main");
}

// Without a fresh board, the figures may be out of date, so they're taken down.
function show(board) {
  document.querySelector("main").replaceWith(board || document.createElement("main"));
  document.getElementById("offline").hidden = board !== null;
}

// An EventSource gives up after some errors, such as a proxy's 502, so this reconnects by itself.
function listen() {
  const events = new EventSource("/events");
  events.addEventListener("changed", refresh);
  events.addEventListener("error", () => {
    events.close();
    refresh();
    setTimeout(listen, 2000);
  });
}

listen();

// A connection can go silent without any error.
setInterval(refresh, 15000);
