#!/usr/bin/env python3
# Sends the built server the largest draft and the largest answer that the limits allow. Then it
# copies the data, deletes the original, and downloads every version from the copy.
import hashlib, json, os, shutil, subprocess, time, urllib.error, urllib.request, uuid

URL, SIZE, CLOSING = os.environ["URL"], 10_000_000, "2999-01-01"
LOGIN = {"email": "admin@example.com", "password": "a-long-password"}
browser = urllib.request.build_opener(urllib.request.HTTPCookieProcessor())


def start(folder):
    settings = {"DATA": folder, "ADMIN_EMAIL": LOGIN["email"], "ADMIN_PASSWORD": LOGIN["password"]}
    server = subprocess.Popen([os.environ["PROGRAM"]], env=os.environ | settings)
    for _ in range(600):
        try:
            browser.open(URL + "/healthz").close()
            return server
        except OSError:
            time.sleep(0.1)
    server.kill()
    raise SystemExit("the server didn't start")


def call(export, files=(), **arguments):
    body, kind = json.dumps(arguments).encode(), "application/json"
    if files:
        line = uuid.uuid4().hex
        parts = [('name="arguments"', body)]
        parts += [(f'name="{field}"; filename="file"', data) for field, data in files]
        body = b"".join(
            f"--{line}\r\ncontent-disposition: form-data; {head}\r\n\r\n".encode() + data + b"\r\n"
            for head, data in parts
        ) + f"--{line}--\r\n".encode()
        kind = f"multipart/form-data; boundary={line}"
    headers = {"content-type": kind, "origin": URL, "idempotency-key": str(uuid.uuid4())}
    try:
        return json.load(browser.open(urllib.request.Request(f"{URL}/_calls/{export}", body, headers)))
    except urllib.error.HTTPError as refusal:
        raise SystemExit(f"{export}: {refusal.code} {refusal.read()}")


def fill():
    terms = {"title": "Beans", "description": "", "original_closing": CLOSING}
    tender = call("tenders/create", terms=terms)
    sent = {f"{n:02}" + "𝔁" * 98: os.urandom(SIZE) for n in range(15)}
    names = list(sent)
    for name in names[:10]:
        call("documents/add", [("upload", sent[name])], tender_id=tender, name=name, upload=1)

    ids = [version["id"] for version in call("documents/list", tender_id=tender)]
    supplier = call("suppliers/add", company={"name": "Asante", "country": ""})
    confirmed = {"seen": terms, "accepted": [], "version_ids": ids}
    call("bidders/invite", tender_id=tender, supplier_ids=[supplier], **confirmed)
    call(
        "answers/publish",
        [("uploads", sent[name]) for name in names[10:]],
        tender_id=tender,
        accepted=[],
        new_closing=CLOSING,
        changes=[{"replace": [id, {"name": new, "size": SIZE}]} for id, new in zip(ids, names[10:])],
        uploads=5,
        answer={"question": "𝔁" * 2_000, "text": "𝔁" * 5_000, "weight": "material"},
    )
    return tender, sent, call("record/sheet", tender_id=tender)


server = start("data")
try:
    call("account/sign_in", **LOGIN)
    tender, sent, record = fill()
    server.terminate()
    server.wait()
    shutil.copytree("data", "restored")
    shutil.rmtree("data")

    server = start("restored")
    versions = call("documents/list", tender_id=tender)
    assert [version["name"] for version in versions] == list(sent)
    assert call("record/sheet", tender_id=tender) == record
    for version in versions:
        data = browser.open(f"{URL}/files/{tender}/{version['id']}").read()
        assert data == sent[version["name"]] and hashlib.sha256(data).hexdigest() in record
finally:
    server.kill()
