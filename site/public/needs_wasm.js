// Without WebAssembly the café's own script stops as it loads, so this one has to say why. It's a
// file, since a host's content policy may forbid a script that's written in the page.
try {
  // A policy leaves the API in place, so only running a module tells. This is the empty one.
  new WebAssembly.Instance(new WebAssembly.Module(Uint8Array.of(0, 97, 115, 109, 1, 0, 0, 0)))
} catch {
  const notice = document.createElement("p")
  notice.className = "needs-wasm"
  notice.setAttribute("role", "alert")
  notice.textContent =
    "Trouble on Toast needs WebAssembly, which this browser or this site has turned off."
  document.body.append(notice)
}
