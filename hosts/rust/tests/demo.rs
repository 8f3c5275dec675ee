use std::process::Command;

#[test]
fn the_demo_prints_what_the_readme_shows() {
    let run = Command::new(env!("CARGO_BIN_EXE_organizer")).output().unwrap();
    assert!(run.status.success());
    let printed = String::from_utf8(run.stdout).unwrap();
    assert!(include_str!("../../../README.md").contains(&format!("```text\n{printed}```")));
}
