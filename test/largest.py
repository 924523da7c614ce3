#!/usr/bin/env python3
# Sends the built server the largest draft and the largest answer that the limits allow, and as many
# of the longest questions as a supplier may ask. Then it copies the data, deletes the original, and
# downloads every version and both records from the copy.
import csv, hashlib, io, itertools, json, os, queue, quopri, re, shutil, socketserver, subprocess
import threading, time, urllib.error, urllib.request, uuid

URL, SIZE, CLOSING = os.environ["URL"], 10_000_000, "2999-01-01"
LOGIN = {"email": "admin@example.com", "password": "a-long-password"}
AMA = {"email": "ama@example.com", "password": "another-long-password"}
browser, amas_browser = (
    urllib.request.build_opener(urllib.request.HTTPCookieProcessor()) for _ in range(2)
)
codes = queue.Queue()


# Takes any mail, and keeps the code from each link to choose a password.
class Relay(socketserver.StreamRequestHandler):
    def handle(self):
        self.wfile.write(b"220 ready\r\n")
        for line in self.rfile:
            if line.startswith(b"DATA"):
                self.wfile.write(b"354 go on\r\n")
                mail = b"".join(itertools.takewhile(lambda it: it != b".\r\n", self.rfile))
                for code in re.findall(rb"/reset#(\S+)", quopri.decodestring(mail)):
                    codes.put(code.decode())
            self.wfile.write(b"221 bye\r\n" if line.startswith(b"QUIT") else b"250 ok\r\n")


relay = socketserver.ThreadingTCPServer(("127.0.0.1", 0), Relay)
relay.daemon_threads = True
threading.Thread(target=relay.serve_forever, daemon=True).start()


def start(folder):
    settings = {"DATA": folder, "ADMIN_EMAIL": LOGIN["email"], "ADMIN_PASSWORD": LOGIN["password"]}
    smtp = f"127.0.0.1:{relay.server_address[1]}"
    settings |= {"SMTP": smtp, "MAIL_FROM": "app@example.com", "SITE_URL": URL}
    server = subprocess.Popen([os.environ["PROGRAM"]], env=os.environ | settings)
    for _ in range(600):
        try:
            browser.open(URL + "/healthz").close()
            return server
        except OSError:
            time.sleep(0.1)
    server.kill()
    raise SystemExit("the server didn't start")


def call(export, files=(), by=browser, **arguments):
    body, kind = json.dumps(arguments).encode(), "application/json"
    if files:
        line = uuid.uuid4().hex
        parts = [('name="arguments"', body)]
        parts += [(f'name="{field}"; filename="file"', data) for field, data in files]
        body = b"".join(
            f"--{line}\r\ncontent-disposition: form-data; {head}\r\n\r\n".encode() + data + b"\r\n"
            for head, data in parts
        ) + f"--{line}--\r\n".encode()
        kind = f"multipart/form-data; boundary={line}"
    headers = {"content-type": kind, "origin": URL, "idempotency-key": str(uuid.uuid4())}
    try:
        return json.load(by.open(urllib.request.Request(f"{URL}/_calls/{export}", body, headers)))
    except urllib.error.HTTPError as refusal:
        raise SystemExit(f"{export}: {refusal.code} {refusal.read()}")


def fill():
    terms = {"title": "Beans", "description": "", "original_closing": CLOSING}
    tender = call("tenders/create", terms=terms)
    sent = {f"{n:02}" + "𝔁" * 98: os.urandom(SIZE) for n in range(15)}
    names = list(sent)
    for name in names[:10]:
        call("documents/add", [("upload", sent[name])], tender_id=tender, name=name, upload=1)

    ids = [version["id"] for version in call("documents/list", tender_id=tender)]
    supplier = call("suppliers/add", company={"name": "Asante", "country": ""})
    confirmed = {"seen": terms, "accepted": [], "version_ids": ids}
    call("bidders/invite", tender_id=tender, supplier_ids=[supplier], **confirmed)
    call(
        "answers/publish",
        [("uploads", sent[name]) for name in names[10:]],
        tender_id=tender,
        accepted=[],
        new_closing=CLOSING,
        changes=[{"replace": [id, {"name": new, "size": SIZE}]} for id, new in zip(ids, names[10:])],
        uploads=5,
        answer={"question": "𝔁" * 2_000, "text": "𝔁" * 5_000, "weight": "material"},
    )
    call("suppliers/add_contact", supplier_id=supplier, name="Ama Owusu", email=AMA["email"])
    call("reset/set_password", by=amas_browser, code=codes.get(timeout=60), password=AMA["password"])
    call("account/sign_in", by=amas_browser, **AMA)
    call("acknowledgments/add", by=amas_browser, tender_id=tender, number=1)
    for n in range(200):
        call("questions/ask", by=amas_browser, tender_id=tender, text=f"{n:03}" + "𝔁" * 1_997)
    return tender, sent, call("record/sheet", tender_id=tender)


def rows(sheet):
    return list(csv.reader(io.StringIO(sheet, newline="")))


server = start("data")
try:
    call("account/sign_in", **LOGIN)
    tender, sent, record = fill()
    server.terminate()
    server.wait()
    shutil.copytree("data", "restored")
    shutil.rmtree("data")

    server = start("restored")
    versions = call("documents/list", tender_id=tender)
    assert [version["name"] for version in versions] == list(sent)
    assert call("record/sheet", tender_id=tender) == record
    own = rows(call("record/own", by=amas_browser, tender_id=tender))
    assert len(own) == 1 + 1 + 15 + 1 + 1 + 200
    outcomes = [outcome for _, event, _, _, outcome in own if event.startswith("Document")]
    assert outcomes == ["Replaced by answer 1"] * 5 + [""] * 10
    assert own == [
        [at, event, AMA["email"] if person == "Ama Owusu" else person, text, outcome]
        for at, event, _, person, text, outcome in rows(record)
    ]
    for version in versions:
        data = browser.open(f"{URL}/files/{tender}/{version['id']}").read()
        assert data == sent[version["name"]] and hashlib.sha256(data).hexdigest() in record
finally:
    server.kill()
