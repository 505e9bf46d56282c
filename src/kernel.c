// The C side of kernel.stet. It only passes on what Linux says, and never reads a file's contents.
#include <errno.h>
#include <fcntl.h>
#include <libgen.h>
#include <linux/fiemap.h>
#include <linux/fs.h>
#include <linux/limits.h>
#include <linux/magic.h>
#include <linux/openat2.h>
#include <string.h>
#include <sys/ioctl.h>
#include <sys/stat.h>
#include <sys/syscall.h>
#include <sys/sysmacros.h>
#include <sys/vfs.h>
#include <time.h>
#include <unistd.h>
#include "stet.h"

enum {
  ZFS_MAGIC = 0x2fc12fc1,
  STAT_BLOCK_SIZE = 512,
  EXTENTS_PER_CALL = 256,
  MAX_LINKS = 40,  // Linux takes a longer chain for a loop.
};

static void close_keeping_errno(int descriptor) {
  int reason = errno;
  close(descriptor);
  errno = reason;
}

// Moves `folder` down through as many of a path's folders as Linux takes in one call, following no
// link, and returns how many bytes that was. On any failure it returns 0, as it does before 5.6.
static size_t leap_down(int *folder, const uint8_t *path, size_t size) {
  const uint8_t *slash = memrchr(path, '/', size < PATH_MAX ? size : PATH_MAX);
  if (!slash || !memchr(path, '/', slash - path)) return 0;  // One folder is no leap.

  char names[PATH_MAX] = {0};
  memcpy(names, path, slash - path);
  struct open_how how = {.flags = O_PATH | O_DIRECTORY | O_CLOEXEC, .resolve = RESOLVE_NO_SYMLINKS};
  int next = syscall(SYS_openat2, *folder, names, &how, sizeof how);
  if (next < 0) return 0;

  close(*folder);
  *folder = next;
  return slash - path + 1;
}

// Descends in steps, so that a link which a customer swaps in can't lead out of the tree, and a
// path that's longer than PATH_MAX can't hide a file. Returns -1 and sets errno on failure.
static int open_below(Text top, Bytes path, int flags) {
  int current = open(top.data, O_PATH | O_DIRECTORY | O_CLOEXEC);
  size_t start = 0, leap;
  while (current >= 0 && (leap = leap_down(&current, path.data + start, path.size - start))) start += leap;

  while (current >= 0 && start < path.size) {
    const uint8_t *slash = memchr(path.data + start, '/', path.size - start);
    size_t end = slash ? (size_t)(slash - path.data) : path.size;
    char *name = stet_allocate(end - start + 1);
    memcpy(name, path.data + start, end - start);

    int next = openat(current, name, (slash ? O_PATH | O_DIRECTORY : flags) | O_NOFOLLOW | O_CLOEXEC);
    close_keeping_errno(current);
    current = next;
    start = end + 1;
  }
  return current;
}

// Whether the name was removed, or was replaced by a link or a socket, since it was listed.
static bool is_gone(int reason) {
  return reason == ENOENT || reason == ENOTDIR || reason == ELOOP || reason == ENXIO;
}

static StetOutcome fail_with_errno(void) { return stet_fail("%s", strerror(errno)); }

static bool read_status(int file, struct statx *status) {
  return statx(file, "", AT_EMPTY_PATH, STATX_BASIC_STATS | STATX_BTIME | STATX_MNT_ID, status) == 0;
}

static Status status_of(const struct statx *facts) {
  BirthOrNone born = {facts->stx_mask & STATX_BTIME, {facts->stx_btime.tv_sec, facts->stx_btime.tv_nsec}};
  return (Status){
    .id = {makedev(facts->stx_dev_major, facts->stx_dev_minor), {facts->stx_ino, born}},
    .mount = {facts->stx_mask & STATX_MNT_ID, facts->stx_mnt_id},
    .links = facts->stx_nlink,
    .length = facts->stx_size,
    .allocated = facts->stx_blocks * STAT_BLOCK_SIZE,
    .changed = {facts->stx_ctime.tv_sec, facts->stx_ctime.tv_nsec},
  };
}

// Opens the folder that holds what `name` finally leads to, or that thing itself if the way there
// ends in a dot or two. Unlike realpath, it works at any depth. Returns -1 and sets errno on failure.
static int open_holder(int folder, const char *name, int links_left) {
  if (strcmp(name, "..") == 0) return openat(folder, name, O_PATH | O_DIRECTORY | O_CLOEXEC);

  char target[PATH_MAX] = {0}, copy[PATH_MAX];
  if (readlinkat(folder, name, target, sizeof target - 1) < 0) {
    return errno == EINVAL ? fcntl(folder, F_DUPFD_CLOEXEC, 0) : -1;
  }
  if (links_left == 0) {
    errno = ELOOP;
    return -1;
  }

  int next = openat(folder, dirname(strcpy(copy, target)), O_PATH | O_DIRECTORY | O_CLOEXEC);
  if (next < 0) return -1;
  int holder = open_holder(next, basename(target), links_left - 1);
  close_keeping_errno(next);
  return holder;
}

// Describes this folder and each one above it, until the root or a failure, and closes it.
static StatusList climb(int folder) {
  StatusList folders = {0};
  for (struct statx facts, below = {0}; folder >= 0 && read_status(folder, &facts); below = facts) {
    bool is_own_parent = facts.stx_ino == below.stx_ino && facts.stx_mnt_id == below.stx_mnt_id &&
                         facts.stx_dev_major == below.stx_dev_major && facts.stx_dev_minor == below.stx_dev_minor;
    if (is_own_parent) break;
    stet_push(&folders, status_of(&facts));

    int parent = openat(folder, "..", O_PATH | O_DIRECTORY | O_CLOEXEC);
    close(folder);
    folder = parent;
  }
  if (folder >= 0) close(folder);
  return folders;
}

static SpanListOrNone find_written(int file, int64_t length) {
  SpanList spans = {0};
  for (int64_t position = 0; position < length;) {
    int64_t start = lseek(file, position, SEEK_DATA);
    if (start == -1 && errno == ENXIO) break;  // The rest is a hole.
    if (start < position) return (SpanListOrNone){0};

    int64_t end = lseek(file, start, SEEK_HOLE);
    if (end == -1 && errno == ENXIO) break;  // The file has just been cut short.
    if (end < start) return (SpanListOrNone){0};

    // The two are equal if a hole was punched there between the calls.
    if (end > start) stet_push(&spans, (Span){start, end});
    position = end > start ? end : start + 1;
  }
  return (SpanListOrNone){true, spans};
}

// It leaves out FIEMAP_FLAG_SYNC, which would force every customer's pending writes to the disk.
static SpanListOrNone find_extents(int file, int64_t length, bool *shares_blocks) {
  union {
    struct fiemap map;
    char room[sizeof(struct fiemap) + EXTENTS_PER_CALL * sizeof(struct fiemap_extent)];
  } request;

  SpanList spans = {0};
  for (uint64_t position = 0; position < (uint64_t)length;) {
    request.map = (struct fiemap){
      .fm_start = position, .fm_length = length - position, .fm_extent_count = EXTENTS_PER_CALL};
    if (ioctl(file, FS_IOC_FIEMAP, &request) != 0) return (SpanListOrNone){0};

    for (uint32_t i = 0; i < request.map.fm_mapped_extents; i++) {
      const struct fiemap_extent *extent = &request.map.fm_extents[i];
      position = extent->fe_logical + extent->fe_length;

      // The last block of the longest file ends one past what an int64_t holds.
      uint64_t end = position < (uint64_t)length ? position : (uint64_t)length;
      if (extent->fe_logical < end) stet_push(&spans, (Span){extent->fe_logical, end});
      if (extent->fe_flags & FIEMAP_EXTENT_SHARED) *shares_blocks = true;
    }
    if (request.map.fm_mapped_extents < EXTENTS_PER_CALL) break;
    if (position <= request.map.fm_start) return (SpanListOrNone){0};
  }
  return (SpanListOrNone){true, spans};
}

// Returns false and sets errno on failure.
static bool gather_evidence(int file, uint64_t inode, EvidenceOrNone *found) {
  struct statx before, after;
  if (!read_status(file, &before)) return false;
  if (!S_ISREG(before.stx_mode) || before.stx_ino != inode) return true;

  Evidence evidence = {0};
  evidence.written = find_written(file, before.stx_size);
  evidence.extents = find_extents(file, before.stx_size, &evidence.shares_blocks);
  if (!read_status(file, &after)) {
    if (!evidence.shares_blocks) return false;

    // The map can't be trusted, but a failure would lose the word that it's a clone.
    evidence.written = evidence.extents = (SpanListOrNone){0};
    after = before;
  }

  // A part that was cut off or added meanwhile mustn't pass for a hole.
  evidence.length = after.stx_size < before.stx_size ? after.stx_size : before.stx_size;
  evidence.allocated = before.stx_blocks * STAT_BLOCK_SIZE;
  *found = (EvidenceOrNone){true, evidence};
  return true;
}

static StetOutcome kernel_disk(Text top, StetOutcome ok(Disk result)) {
  struct statfs facts;
  if (statfs(top.data, &facts) != 0) return fail_with_errno();

  Disk disk = {.block_size = facts.f_frsize, .file_system = FileSystem_other};
  if (facts.f_type == TMPFS_MAGIC) disk.file_system = FileSystem_tmpfs;
  if (facts.f_type == ZFS_MAGIC) disk.file_system = FileSystem_zfs;
  if (__builtin_mul_overflow(facts.f_blocks, facts.f_frsize, &disk.size) ||
      __builtin_mul_overflow(facts.f_bavail, facts.f_frsize, &disk.available) || disk.size == 0) {
    return stet_fail("its file system doesn't say how large it is");
  }
  return ok(disk);
}

static ChangeTime kernel_change_clock(void) {
  struct timespec now;
  clock_gettime(CLOCK_REALTIME_COARSE, &now);
  return (ChangeTime){now.tv_sec, now.tv_nsec};
}

static StetOutcome kernel_status(Text top, Bytes path, StetOutcome ok(StatusOrNone result)) {
  int entry = open_below(top, path, O_PATH);
  if (entry < 0) return is_gone(errno) ? ok((StatusOrNone){0}) : fail_with_errno();

  struct statx facts;
  bool is_read = read_status(entry, &facts);
  close_keeping_errno(entry);
  if (!is_read) return fail_with_errno();
  return ok((StatusOrNone){true, status_of(&facts)});
}

static StetOutcome kernel_follow(Text top, Bytes name, StetOutcome ok(DestinationOrNone result)) {
  const char *link = memcpy(stet_allocate(name.size + 1), name.data, name.size);
  int folder = open(top.data, O_PATH | O_DIRECTORY | O_CLOEXEC);
  if (folder < 0) return fail_with_errno();

  struct statx facts;
  int end = openat(folder, link, O_PATH | O_CLOEXEC);
  int holder = end >= 0 && read_status(end, &facts) ? open_holder(folder, link, MAX_LINKS) : -1;
  if (end >= 0) close_keeping_errno(end);
  close_keeping_errno(folder);
  if (holder < 0) return is_gone(errno) || errno == ENAMETOOLONG ? ok((DestinationOrNone){0}) : fail_with_errno();

  Destination destination = {
    .status = status_of(&facts),
    .is_file_or_folder = S_ISREG(facts.stx_mode) || S_ISDIR(facts.stx_mode),
    .above = climb(holder),
  };
  return ok((DestinationOrNone){true, destination});
}

static bool kernel_is_denied(Text top, Bytes path) {
  int folder = open_below(top, path, O_RDONLY | O_DIRECTORY);
  if (folder < 0) return errno == EACCES || errno == EPERM;
  close(folder);
  return false;
}

static StetOutcome kernel_examine(Text top, Bytes path, uint64_t inode, StetOutcome ok(EvidenceOrNone result)) {
  // Without O_NONBLOCK, a lease on the file or a pipe in its place would hold up the survey.
  int file = open_below(top, path, O_RDONLY | O_NONBLOCK | O_NOCTTY);
  if (file < 0) return is_gone(errno) ? ok((EvidenceOrNone){0}) : fail_with_errno();

  EvidenceOrNone found = {0};
  bool is_gathered = gather_evidence(file, inode, &found);
  close_keeping_errno(file);
  return is_gathered ? ok(found) : fail_with_errno();
}
