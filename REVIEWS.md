# Reviews

## 2027-01-07, at 163d92f
I found no wrong patch and no lost file. I found one bug in the size of a patch, which shows in three ways.

### Bug: with `--passes`, a padded image that grows can get a patch 25 to 77 times the largest window's
README.md says that if the code keeps its order, and the passes reach it with one to spare, the patch is at most 10%, plus 500 bytes a pass, larger than with a window that reaches everything. It says that this includes padded images, if the padding that grows is in reach. Below, no code changes, the padding grows by at most 32,768 bytes, and 32 passes at a window of 4096 reach 65,536.

    import random
    R = lambda seed, n: random.Random(seed).randbytes(n)
    code, FF, DB = R(1, 30000), b"\xff", b"\xde\xad\xbe\xef"
    boot = R(5, 3000).ljust(4096, FF)
    for name, old, new in [
        ("a", code.ljust(32704, FF) + R(7, 64), code.ljust(65472, FF) + R(8, 64)),
        ("b", code + DB * 692, code + DB * 8884),
        ("c", boot + code, (boot + code).ljust(65536, FF)),
    ]:
        open(name + ".old", "wb").write(old)
        open(name + ".new", "wb").write(new)

Run `tmp/main a.old a.new --window 4096 --passes 32 --out p`, and compare it with `--window 1048576` and no passes. Each run exits with 0 and reports `passes: 1`. Its patch is valid, but inserts nearly all of the new padding.

| The release | The largest window's patch | The right answer, if it takes 16 passes | The program's patch |
|-|-|-|-|
| a. It's padded with 0xFF and ends in a signature of 64 bytes, which changes. It grows from 32 KiB to 64 KiB | 973 | at most 9,070 | 31,163 |
| b. It's padded with the word 0xDEADBEEF, and grows from 32 KiB to 64 KiB | 402 | at most 8,442 | 31,076 |
| c. It has 0xFF between its bootloader and its code, and is padded to 64 KiB for the first time | 1,283 | at most 9,411 | 31,780 |

- Such patches exist, since the program finds them for nearly the same files, in 16 passes. It gives 2,223 bytes for a if the signature doesn't change, 1,839 for b if both files end in the same 64 bytes, and 2,900 for c if the old file ends in 8 bytes of 0xFF.
- For c, README.md also says that new padding of one byte value, with none near it, is copied from a few bytes that an earlier pass plants.
- It happens when code moves too. With 3,000 new bytes before a's code, the patch has 32,228 bytes, and the largest window's has 3,942.
- It also happened with a changed trailer of 4, 16 or 256 bytes, and with the padding word `FF 3F`. Whether one of 4 bytes shows it depends on its value.

### For the owner to decide
README.md or NOTES.md names the first three, and I saw each of the five.

1. **A release that grows after one that shrank can leave a unit that won't start, with no warning.** After releases of 10,000, 5,000 and 9,000 bytes, each with `--page-size 4096`, the 1,000 bytes after the last one's end still hold the first one's code. The ticket asks for no fill here, but its reason, that the flash is still erased, isn't true.
2. **The fill stops at the old image's end, where the ticket says the page's.** 510 bytes that become 500, in pages of 64, report `of 510 bytes` and not 512. That's harmless on a unit that starts. But a further release of 8,900 bytes doesn't rescue the unit above, as the ticket's fill would, since it fills only as far as 9,000.
3. **Code that changed places is inserted.** Swapping parts of 20,000 and 10,000 bytes takes 10,613 bytes with passes, and 106 in the largest window.
4. **Exit code 101 doesn't always mean that the patch was saved.** README.md gives it only for a lost report, after the save. If the applier's process is killed during a run, the code is 101 too, and not 3, and the *earlier* patch is still at `--out`. If main.foreign is missing, the code is 2, as for a wrong command line.
5. **One pipe that's named as both images gives a patch to an empty image.** `cat old.bin | tmp/main /dev/stdin /dev/stdin …` exits with 0, and reports `0 of 0 bytes`.

### What I tried
- 20,000 drawn updates, with windows from 1, chunks from 32 to 65535, up to 32 passes, pages up to 1 MiB, and empty, padded and repetitive images. A reader that I wrote from README.md applied every patch, and agreed with every report. No patch grew by allowing passes, and in a quarter of them I checked that it was the one for a file that holds the fill.
- The limit of 10% on 4,000 drawn releases and 40 pairs of gcc builds. The builds all met it. Of the 22 drawn ones that didn't, 20 had a repeated word, as in b, and the other two missed it by less than 70 bytes. No single block took more passes than it needs.
- The limit of twice on 2,500 tables and pictures, at four windows. The worst was about 1.6 times.
- Repetitive images of 1 MiB, for time. The slowest took 6 s: short runs of zeros that become all zeros, at a window of 4 MiB with 32 passes. 64 MiB took 13 s in chunks of 32, and 36 s with passes and a fill.
- Odd numbers for the options, pipes, links, folders and other spellings of an image as `--out`, a kill, two runs that save to one file, and an image that's replaced during a run. The images never changed, and `--out` was always the earlier file or a whole patch.
- I read the C applier and found nothing. I ran it only through the command.
- Two slips in `checker.save`, in a copy. The proofs refuse an extra `append`, but pass an extra `add("junk")`, which saves 4 bytes that no applier took. README.md called that proved, so the next commit corrects it.

## 2027-01-07, at f5effd7
A second review of the same code, which looked where the one above didn't. I found no wrong patch and no lost file. I found three more kinds of release whose patch, with `--passes`, is larger than README.md allows. Unlike those above, none has padding that makes the image grow.

    import random
    R = lambda seed, n: random.Random(seed).randbytes(n)
    code, FF = R(1, 30000), b"\xff"
    build = R(5, 3000).ljust(4096, FF) + R(1, 200000)
    table = R(3, 200) * 150
    for name, old, new in [
        ("d", (code.ljust(32768, FF) + R(2, 60000)).ljust(131072, FF), code.ljust(131072, FF)),
        ("e", code + FF * 2768 + R(2, 20000) + FF * 30000, code + FF * 32768),
        ("f", build, build[:131172]),
        ("g", code + table, code + R(2, 20000) + table),
    ]:
        open(name + ".old", "wb").write(old)
        open(name + ".new", "wb").write(new)

Run `tmp/main d.old d.new --window 4096 --passes 32 --out p`, and compare it with `--window 1048576` and no passes. For f, add `--page-size 16384` to both. Each run exits with 0 and reports `passes: 1`, and its patch is valid. The right answer below is README.md's limit of 10%, plus 500 bytes for each pass that it takes to reach.

| The release | The largest window's patch | The right answer | The program's patch |
|-|-|-|-|
| d | 778 | at most 15,855, in 30 passes | 56,493 |
| e | 169 | at most 5,185, in 10 passes | 16,169 |
| f | 722 | at most 4,794, in 8 passes | 16,511 |
| g | 20,410 | at most 27,451, in 10 passes | 38,415 |

### Bug 1: dropping the last section of a padded image inserts nearly as many bytes of 0xFF (d and e)
In d, both images are padded with 0xFF to 128 KiB, and the release drops a section of 60,000 bytes that began at 32 KiB. README.md says that its limit includes padded images. In e, one block is removed from between two stretches of padding, so the image shrinks. README.md says that one removed block takes the fewest passes that reach.

- One byte of 0xFF between the code and the section is enough to show it. With none, d gets 3,225 bytes in 30 passes, and e gets 1,045 in 10.
- d gets 3,873 bytes in 2 passes if both images end in the same 64 bytes of something else.

### Bug 2: the fill is inserted whole when a release only loses its end (f)
The old image has 0xFF after its bootloader, and the new one is its first 131,172 bytes, so the fill has 16,284. README.md says that new padding of one byte value, with none near it, is copied from a few bytes that an earlier pass plants. It and NOTES.md except one block that one pass reaches, but one pass reaches 2,048 bytes here. If they mean any block that lies over the old image, then this is allowed, and they should say so.

- If the release also loses 4 bytes at offset 50,000, the program gives 1,264 bytes in 2 passes.
- Pages of 4096 give 4,120 bytes, where the largest window gives 253. Pages of 128 KiB give 73,592 against 2,895.

### Bug 3: a block that's added just before a closing table of equal records gets one pass (g)
The image ends in 150 equal records of 200 bytes, and the release only adds 20,000 bytes before them. README.md says that one added block takes the fewest passes that reach. The program inserts most of the table as well.

- With 4 unchanged bytes between the block and the table, it gives 21,208 bytes in 10 passes.
- Records of 4 and 16 bytes show it too. Removing the block doesn't.

### For the owner to decide
The five questions above still stand. I saw one more case of the fourth: under `ulimit -f 100`, the applier doesn't start, and the run panics with "too many open files" and exits with 101. The earlier patch is still at `--out`.

### What I tried
- The C applier on its own, with a driver that erases whole pages and one that writes bytes. 400 units each took five releases in a row, with fills, and 882 of those 2,000 patches had several passes. Each ended with the right image and fill. Between the right chunks it refused 1.5 million wrong ones and wrote nothing for them: damaged, cut short, too long, early, repeated, blank, or from the patch before.
- The limit of 10% on 8,000 drawn releases that have sections at fixed addresses, tables and pictures. 40 missed it, and led me to the bugs above. I didn't trace each of the 40. Images that hold the same firmware two to twenty times met it, and of two parts that changed places, the larger was moved.
- The limit of twice on 6,000 sparse tables, records and pictures, with up to 1,000 edits. The worst was 1.66 times.
- 1,071 drawn repetitive images of about 1 MiB with 32 passes, for time. The slowest took 5 s.
- Large images of zeros, in one pass. Two of just over 2 GiB took 99 s and 10 GiB of memory. An old image of 4,294,967,295 bytes, with a small new one, took 74 s and 12 GiB. I didn't try two of that size, which would take about 20 GiB.
- Options in other orders and spellings, names that are long or aren't UTF-8, `-`, `/dev/stdout` and `/dev/fd/3` as `--out`, closed standard streams, and starting the program through a link. SIGINT, SIGTERM and SIGHUP each left the earlier patch, and a run that was stopped for 40 s went on to succeed.
