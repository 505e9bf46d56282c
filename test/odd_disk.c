// Preloaded by the scripts, to give src/kernel.c the answers of file systems that aren't at hand.
// The files are real. $QUIRKS lists the ways in which the answers about them are changed.
#define _GNU_SOURCE
#include <errno.h>
#include <fcntl.h>
#include <linux/fiemap.h>
#include <linux/fs.h>
#include <linux/magic.h>
#include <signal.h>
#include <stdarg.h>
#include <stdbool.h>
#include <stdio.h>
#include <stdlib.h>
#include <string.h>
#include <sys/stat.h>
#include <sys/syscall.h>
#include <sys/vfs.h>
#include <time.h>
#include <unistd.h>

enum { BLOCK = 4096, ZFS_MAGIC = 0x2fc12fc1, TICK_NANOSECONDS = 100000000 };

// Only this file is elsewhere, under the quirks other_device and other_mount.
enum { LENGTH_OF_STRANGER = 5 * BLOCK };

static bool has_sought;

static bool has(const char *quirk) { return strstr(getenv("QUIRKS"), quirk) != NULL; }

static int fail(int reason) {
  errno = reason;
  return -1;
}

static off_t real_seek(int file, off_t offset, int whence) {
  return syscall(SYS_lseek, file, offset, whence);
}

// No two of these figures are the same, so the report shows which ones were used.
int statfs(const char *path, struct statfs *facts) {
  if (syscall(SYS_statfs, path, facts) != 0) return -1;
  facts->f_type = has("zfs") ? ZFS_MAGIC : EXT4_SUPER_MAGIC;
  facts->f_frsize = BLOCK;
  facts->f_bsize = 16 * BLOCK;
  facts->f_blocks = has("no_size") ? 0 : has("too_large") ? 1UL << 60 : 1000;
  facts->f_bfree = 300;
  facts->f_bavail = 250;
  if (has("100_mib_free")) facts->f_blocks = facts->f_bfree = facts->f_bavail = (100 << 20) / BLOCK;
  return 0;
}

off_t lseek(int file, off_t offset, int whence) {
  if (whence != SEEK_DATA && whence != SEEK_HOLE) return real_seek(file, offset, whence);
  has_sought = true;
  if (has("pause_at_mapping")) raise(SIGSTOP);
  if (whence == SEEK_HOLE && offset == 0 && has("punched")) return offset;
  if (whence == SEEK_HOLE && offset > 0 && has("cut_short")) return fail(ENXIO);
  if (has(whence == SEEK_DATA ? "no_seek_data" : "no_seek_hole")) return fail(EINVAL);
  if (has("hides_holes")) return whence == SEEK_DATA ? offset : real_seek(file, 0, SEEK_END);
  return real_seek(file, offset, whence);
}

// It makes up the extents, since the real disk may have no FIEMAP.
int ioctl(int file, unsigned long request, ...) {
  va_list rest;
  va_start(rest, request);
  struct fiemap *map = va_arg(rest, void *);
  va_end(rest);
  if (request != FS_IOC_FIEMAP) return syscall(SYS_ioctl, file, request, map);
  if (has("no_fiemap")) return fail(EOPNOTSUPP);
  if (map->fm_flags & FIEMAP_FLAG_SYNC) abort();  // A survey mustn't force customers' writes out.

  if (has("stuck_extents")) {
    memset(map->fm_extents, 0, map->fm_extent_count * sizeof(struct fiemap_extent));
    map->fm_mapped_extents = map->fm_extent_count;
    return 0;
  }

  map->fm_mapped_extents = 0;
  off_t start, end = map->fm_start;
  while (!has("late_extents") && map->fm_mapped_extents < map->fm_extent_count &&
         (start = real_seek(file, end, SEEK_DATA)) >= 0) {
    end = real_seek(file, start, SEEK_HOLE);
    map->fm_extents[map->fm_mapped_extents++] = (struct fiemap_extent){
      .fe_logical = start,
      .fe_length = end - start,
      .fe_flags = has("clone") && start == 0 ? FIEMAP_EXTENT_SHARED : 0};
  }
  return 0;
}

// Stands in for a customer who swaps a name after it was listed: "victim" leads to "impostor". With
// swap_late, only the open that would map it is affected. It can also deny the name, even to root.
// With moved_out, it really is moved away and replaced by a link, once "alarm" has been reached.
int openat(int folder, const char *name, int flags, ...) {
  va_list rest;
  va_start(rest, flags);
  mode_t mode = flags & O_CREAT ? va_arg(rest, mode_t) : 0;
  va_end(rest);
  bool is_swapped = flags & O_PATH ? has("swap_early") : has("swap_") && !(flags & O_DIRECTORY);
  if (strcmp(name, "alarm") == 0 && has("moved_out") && rename("srv/victim", "outside") == 0) {
    if (symlink("../outside", "srv/victim") != 0) abort();
  }
  if (strcmp(name, "victim") == 0) {
    if (has("unreachable") || (has("unreadable") && !(flags & O_PATH))) return fail(EACCES);
    if (is_swapped) name = "../impostor";
  }
  return syscall(SYS_openat, folder, name, flags, mode);
}

// Before 6.13, Linux gives every change in one tick the same time. These ticks are long, so that a
// whole run fits in one. None begins on a whole second, which would pass for whole_seconds.
static long start_of_tick(long nanoseconds) {
  return has("slow_ticks") ? nanoseconds / TICK_NANOSECONDS * TICK_NANOSECONDS + 1 : nanoseconds;
}

int clock_gettime(clockid_t clock, struct timespec *now) {
  if (syscall(SYS_clock_gettime, clock, now) != 0) return -1;
  if (clock == CLOCK_REALTIME_COARSE) now->tv_nsec = start_of_tick(now->tv_nsec);
  return 0;
}

int statx(int file, const char *path, int flags, unsigned mask, struct statx *facts) {
  if (syscall(SYS_statx, file, path, flags, mask, facts) != 0) return -1;
  if (has("pause_at_status")) raise(SIGSTOP);  // The script takes a turn, as a customer.
  facts->stx_mask |= STATX_BTIME;
  facts->stx_btime.tv_sec = S_ISREG(facts->stx_mode) && has("born_a_second_later");
  facts->stx_btime.tv_nsec = has(S_ISREG(facts->stx_mode) ? "born_a_moment_later" : "folder_born_later");
  facts->stx_ctime.tv_nsec = has("whole_seconds") ? 0 : start_of_tick(facts->stx_ctime.tv_nsec);
  if (has("no_birth")) facts->stx_mask &= ~STATX_BTIME;
  if (has("no_mount_id")) facts->stx_mask &= ~STATX_MNT_ID;
  if (has("renumbered")) facts->stx_dev_major += 1;
  if (!S_ISREG(facts->stx_mode)) return 0;

  if (facts->stx_size == LENGTH_OF_STRANGER) {
    if (has("other_device")) facts->stx_dev_minor += 1;
    if (has("other_mount")) facts->stx_mnt_id += 1;
  }
  if (has_sought && has("late_failure")) return fail(EIO);
  if (has_sought && has("cut_short")) facts->stx_size -= 2 * BLOCK;
  if (has_sought && has("appended")) facts->stx_size += 2 * BLOCK;
  return 0;
}
