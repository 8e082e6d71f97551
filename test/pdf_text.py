"""Reads the text of a PDF that Chromium wrote. It knows nothing of other programs' PDFs."""
import re
import zlib


def pages_of(pdf):
    """Each page's text, with no spaces, since a PDF only has the places of its letters."""
    objects = dict(re.findall(rb"(\d+) 0 obj\n(.*?)\nendobj", pdf, re.S))

    def stream(owner, name):
        head, data = objects[re.search(rb"/%s (\d+) 0 R" % name, owner)[1]].split(b" stream\n", 1)
        return (zlib.decompress(data) if b"/FlateDecode" in head else data).decode("latin-1")

    def letters_of(font):
        table, letters = stream(font, b"ToUnicode").split("endcodespacerange")[1], {}
        for first, last, code in re.findall(r"^<(\w+)> (?:<(\w+)> )?<(\w+)>$", table, re.M):
            for step in range(int(last or first, 16) - int(first, 16) + 1):
                utf16 = (int(code, 16) + step).to_bytes(len(code) // 2, "big")
                letters[int(first, 16) + step] = utf16.decode("utf-16-be")
        return letters

    def text_of(page):
        fonts = {name.decode(): letters_of(objects[id]) for name, id in re.findall(rb"/(F\d+) (\d+) 0 R", page)}
        text = ""
        for name, glyphs in re.findall(r"/(F\d+) [\d.]+ Tf|<(\w+)> Tj", stream(page, b"Contents")):
            if name:
                letters = fonts[name]
            text += "".join(letters[int(glyph, 16)] for glyph in re.findall("....", glyphs))
        return "".join(text.split())

    return [text_of(body) for body in objects.values() if body.startswith(b"<</Type /Page\n")]
