// What happens to one rabbit when its player moves, or when its time is up.
import ./news { Post }
import ./rabbit { Rabbit, Raid }

pub fn raid(edit rabbit: Rabbit, edit post: Post, plan: Raid, now: Int) {
  if not rabbit.is_free() {
    return post.tell(rabbit.name, :busy(rabbit.doing, rabbit.until - now))
  }

  rabbit.start_raid(plan, now)
  post.tell(rabbit.name, :set_out(plan))
}

pub fn pass_time(edit rabbit: Rabbit, edit post: Post, now: Int) {
  if not rabbit.is_due(now) { return }
  match rabbit.doing {
    :nothing => {}
    :raiding(plan) => {
      rabbit.come_home(plan.haul)
      post.tell(rabbit.name, :got_away(plan, rabbit.carrots))
    }
  }
}
