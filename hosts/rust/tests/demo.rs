//! Checks that the programs in README.md run as it shows.
use std::process::Command;

fn assert_readme_shows(language: &str, text: &str) {
    assert!(include_str!("../../../README.md").contains(&format!("```{language}\n{text}```")));
}

fn output_of(program: &str) -> String {
    let run = Command::new(program).output().unwrap();
    assert!(run.status.success());
    String::from_utf8(run.stdout).unwrap()
}

#[test]
fn the_first_example_is_the_readmes_and_prints_what_it_shows() {
    assert_readme_shows("rust", include_str!("../src/bin/first_meeting.rs"));
    assert_readme_shows("text", &output_of(env!("CARGO_BIN_EXE_first_meeting")));
}

#[test]
fn the_demo_prints_what_the_readme_shows() {
    assert_readme_shows("text", &output_of(env!("CARGO_BIN_EXE_organizer")));
}
