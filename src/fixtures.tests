// Short ways for tests to write their inputs. A list of languages is written as in "en fr".
import ./conference { Interpreter, Language, Price }
import ./period { Period }
import ./routes { Team }

pub fn language(code: Str) -> Language { Language { code } }

pub fn languages(codes: Str) -> List<Language> { codes.words().map(code => language(code)) }

pub fn period(text: Str) -> Period { Period.read(text) else panic("not a period") }

pub fn person(name: Str, understands: Str, speaks: Str, day_fee: Price = 500) -> Interpreter {
  Interpreter { name, understands: languages(understands), speaks: languages(speaks), day_fee }
}

pub fn team(code: Str, take members: List<Interpreter>) -> Team {
  Team { language: language(code), members }
}
