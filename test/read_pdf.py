# Reads a PDF by following its references, with none of the program's code or libraries.
#
# `python3 read_pdf.py FILE DPI` checks that each page is one stencil at that resolution. It
# writes the pages to standard output as PBM, and their labels to labels.txt. With a third argument,
# it only unpacks one page in that many, counting back from the last.
import mmap, re, sys, zlib
from fractions import Fraction

TOKEN = re.compile(rb"\s*(\d+ 0 R\b|<<|>>|[\[\]]|<[0-9a-f]*>|/?[\w.]+)")

with open(sys.argv[1], "rb") as source:
    file = mmap.mmap(source.fileno(), 0, access=mmap.ACCESS_READ)
dpi, step = int(sys.argv[2]), int(sys.argv[3]) if len(sys.argv) > 3 else 1

# Returns a value and where it ends. A reference is a tuple, and a name is a string.
def parse(at):
    token = TOKEN.match(file, at)
    word, at = token[1].decode(), token.end()
    if word in ("<<", "["):
        items = []
        while True:
            item, at = parse(at)
            if item == {"<<": ">>", "[": "]"}[word]:
                return items if word == "[" else dict(zip(items[::2], items[1::2], strict=True)), at
            items.append(item)
    if word[0] == "<":
        return bytes.fromhex(word[1:-1]), at
    if word.endswith(" R"):
        return (int(word.split()[0]),), at
    if word[0].isdigit():
        return Fraction(word) if "." in word else int(word), at
    return word, at

# Returns an object's value, and its stream if it has one.
def object_at(at, number):
    start = b"%d 0 obj\n" % number
    assert file[at : at + len(start)] == start
    value, at = parse(at + len(start))
    if file[at : at + 8] == b"\nendobj\n":
        return value, None
    assert file[at : at + 8] == b"\nstream\n"
    length = value.pop("/Length")
    end = at + 8 + (length if isinstance(length, int) else follow(length)[0])
    assert file[end : end + 18] == b"\nendstream\nendobj\n"
    return value, memoryview(file)[at + 8 : end]

def follow(reference):
    entry = entries[11 * reference[0] :][:11]
    assert entry[0] == 1 and entry[9:] == b"\0\0"
    return object_at(int.from_bytes(entry[1:9], "big"), reference[0])

assert file[:9] == b"%PDF-1.7\n"
start = int(re.search(rb"\nstartxref\n(\d+)\n%%EOF\n\Z", file[-50:])[1])
index, entries = object_at(start, parse(start)[0])
assert index["/Type"] == "/XRef" and index["/W"] == [1, 8, 2] and len(entries) == 11 * index["/Size"]
assert follow((index["/Size"] - 1,))[0] == index

catalog, _ = follow(index["/Root"])
assert catalog["/Type"] == "/Catalog"
assert catalog["/ViewerPreferences"] == {"/PrintScaling": "/None"}
tree, _ = follow(catalog["/Pages"])
assert tree["/Type"] == "/Pages" and tree["/Count"] == len(tree["/Kids"])

ranges = catalog["/PageLabels"]["/Nums"]
assert ranges[::2] == list(range(tree["/Count"]))
with open("labels.txt", "wb") as labels:
    for label in ranges[1::2]:
        assert list(label) == ["/P"] and label["/P"][:2] == b"\xfe\xff"
        labels.write(label["/P"][2:].decode("utf-16-be").encode() + b"\n")

for i, kid in enumerate(tree["/Kids"]):
    page, _ = follow(kid)
    assert page["/Type"] == "/Page" and page["/Parent"] == catalog["/Pages"]
    [(name, reference)] = page["/Resources"]["/XObject"].items()
    image, packed = follow(reference)
    width, height = image.pop("/Width"), image.pop("/Height")
    assert image == {
        "/Type": "/XObject", "/Subtype": "/Image", "/ImageMask": "true", "/BitsPerComponent": 1,
        "/Decode": [1, 0], "/Interpolate": "false", "/Filter": "/FlateDecode",
    }

    commands = bytes(follow(page["/Contents"])[1]).decode()
    size = re.fullmatch(rf"q 0 g (\S+) 0 0 (\S+) 0 0 cm {name} Do Q", commands).groups()
    assert page["/MediaBox"] == [0, 0, *map(Fraction, size)]
    for points, pixels in zip(size, (width, height)):
        assert abs(Fraction(points) - Fraction(pixels * 72, dpi)) <= Fraction(1, 10_000)

    if (tree["/Count"] - 1 - i) % step == 0:
        inflater = zlib.decompressobj()
        rows = inflater.decompress(packed)
        assert inflater.eof and not inflater.unused_data and len(rows) == (width + 7) // 8 * height
        sys.stdout.buffer.write(b"P4\n%d %d\n" % (width, height) + rows)
