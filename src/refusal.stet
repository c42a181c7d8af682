// Why a subcommand couldn't begin its work.
pub data Refusal { message: Text }
