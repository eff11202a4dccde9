// Tells whether saving the output would replace the file that the report is printed to.
import file_details
import io

// Only a regular file is replaced. A device, a pipe or an open stream takes both in turn.
pub fn would_replace_report(output: Path) -> Bool {
  io.stat(output)?.kind == :file
    and io.is_same_file(output, "/dev/stdout")
    and not is_stream(output)
}

// /dev/stdout and its like are links to whichever file their stream is redirected to, so only their
// names tell them from other links to it.
fn is_stream(path: Path) -> Bool {
  io.stat_no_follow(path)?.kind == :link
    and (is_stream_name(path.display()) or is_stream_name(file_details.link_target(path)))
}

// This matches only the end of the path, since there are many ways to reach those links, such as
// //dev/stdout, /proc/self/fd/1 or ../../dev/stdout. Resolving the path first would follow the link
// too, and lose the name. `io.save_or_print` takes a link with such an ending for a stream as well.
fn is_stream_name(path: [u8]) -> Bool {
  (folder, name) = path.cut_last('/')
  path.ends_with("/dev/stdout")
    or path.ends_with("/dev/stderr")
    or (folder.ends_with("/fd") and name?.to_u64() is not none)
}
