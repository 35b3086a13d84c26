// The first screen, which sends each person on to where their work is.
import router
import ../../src/account
import ./shell { Shell }

view Home() at "/" in Shell {
  live me = await Server.account.me()

  task move_on {
    router.replace(if @me.role is :manager { "/my-chain" } else { "/translate" })
  }
}
