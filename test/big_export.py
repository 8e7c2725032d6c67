#!/usr/bin/env python3
"""Many large, crowded photos go in one export, while the page shows its progress and answers.

To try another number of them: SITE=site/tmp/site test/big_export.py 200
"""
import csv, json, os, re, sys, tempfile, time

sys.dont_write_bytecode = True
from chromium import Tab, browser
from crowd import HEIGHT, OVALS, WIDTH

PHOTOS = int(sys.argv[1]) if sys.argv[1:] else 20

MAKE_FILES = """
  const canvas = new OffscreenCanvas(width, height);
  canvas.getContext("2d").fillRect(0, 0, width, height);
  const bytes = await canvas.convertToBlob();
  window.files = Array.from({ length: photos }, (_, at) => new File([bytes], `${at}.png`));
"""

# Drawing every photo's ovals would take hours, so they're stored as the page would store them.
NUMBERS = list(range(1, len(OVALS) + 1))
LABELS = {
    "objects": [[number, {"outline": {"corners": [{"x": x, "y": y} for x, y in oval]}, "product": "can"}]
                for number, oval in zip(NUMBERS, OVALS)],
    "order": {"front_to_back": NUMBERS, "links": []},
    "distinct": [],
    "next_id": len(OVALS) + 1,
    "size": {"width": WIDTH, "height": HEIGHT},
}

STORE_LABELS = """
  const files = await storedFiles("readwrite"), body = JSON.stringify(labels);
  for (let at = 0; at < photos; at++) {
    const key = `scenes/${1001 + at}`;
    files.put({ key, name: "", type: "", lastModified: 0, body }, ...files.keyPath ? [] : [key]);
  }
  await committed(files);
"""

WATCH = """
  window.seen = { freeze: 0, counts: [] };
  let last = performance.now();
  setInterval(() => {
    seen.freeze = Math.max(seen.freeze, performance.now() - last);
    last = performance.now();
    seen.counts.push(...texts(".progress").filter(it => !seen.counts.includes(it)));
  }, 20);
"""


def step(name, script, is_done):
    """Runs a script, waits for its outcome, and checks how the page behaved meanwhile."""
    start = time.time()
    tab.run(f"seen.freeze = 0; seen.counts = []; {script}; await frame()")
    while not is_done():
        assert time.time() < start + 60 + 5 * PHOTOS, f"{name} never ended"
        time.sleep(0.1)
    seen = tab.run("await new Promise(done => setTimeout(done, 50)); return seen")
    print(f"{name}: {time.time() - start:.0f} s, and froze for {seen['freeze']:.0f} ms at most", flush=True)
    assert seen["freeze"] < 2000
    counts = [int(re.search(f"([0-9,]+) of {PHOTOS:,} pictures done", it)[1].replace(",", ""))
              for it in seen["counts"]]
    assert counts == sorted(counts) and any(0 < count < PHOTOS for count in counts), seen


def arrived(*names):
    return lambda: set(names) <= set(os.listdir(folder))


with browser(os.environ["SITE"]) as opened, tempfile.TemporaryDirectory() as folder:
    opened.call("Browser.setDownloadBehavior", behavior="allow", downloadPath=folder)
    tab = Tab(opened)
    tab.run(f"const photos = {PHOTOS}, width = {WIDTH}, height = {HEIGHT}; {MAKE_FILES}")
    tab.add_photos("files", seconds=120 + PHOTOS)
    tab.run(f"const photos = {PHOTOS}, labels = {json.dumps(LABELS)}; {STORE_LABELS}")
    tab = Tab(opened)
    tab.run('press("Export")')
    tab.wait_for('texts("dialog .warning").some(it => it.startsWith("104 things need"))')
    tab.run(WATCH)

    names = [f"{at}.png" for at in range(PHOTOS)]
    warning = f"{104 * PHOTOS:,} things need"
    step("Ticking the box", 'all("dialog [type=checkbox]")[0].click()',
         lambda: any(it.startswith(warning) for it in tab.run('return texts("dialog .warning")')))
    if PHOTOS > 17:
        assert tab.run('return texts(".cut-short")') \
            == [f"This preview is cut short after 17 pictures. The file has all {PHOTOS:,}."]
    step("JSON", 'press("Labels (JSON)")', arrived("all-photos.json"))
    step("CSV", 'press("Summary (CSV)")', arrived("all-photos.csv"))
    step("Pictures", 'press("Pictures (original)")', arrived(*names))
    assert len(os.listdir(folder)) == PHOTOS + 2

    objects = [(at, number) for at in range(PHOTOS) for number in NUMBERS]
    with open(f"{folder}/all-photos.csv") as file:
        assert [(row["picture"], int(row["object"])) for row in csv.DictReader(file)] \
            == [(names[at], number) for at, number in objects]

    # The masks and the pieces' outlines are most of the file, so only their hashes are kept.
    def shrink(it):
        return hash(json.dumps(it)) if "counts" in it or "outlines" in it else it

    print(f"The JSON has {os.path.getsize(f'{folder}/all-photos.json') / 1e6:.0f} MB.")
    with open(f"{folder}/all-photos.json") as file:
        dataset = json.load(file, object_hook=shrink)
    annotations = dataset["annotations"]
    assert [(it["id"], it["file_name"]) for it in dataset["images"]] == list(enumerate(names, 1001))
    assert [it.pop("id") for it in annotations] == list(range(1, len(objects) + 1))
    assert [(it.pop("image_id") - 1001, it["object"]) for it in annotations] == objects
    assert annotations == annotations[:len(OVALS)] * PHOTOS
