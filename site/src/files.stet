// Files that the planner takes away.
import browser

pub fn download(name: Str, contents: Str) { Files.download(File([contents], name)) }
